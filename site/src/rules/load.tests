import ./helpers { knot, line }

// Two of the three squares have one neighbor, and the one between them has two.
expect load_of([line([(0, 0), (30, 0)])]) == 10 * 20 + 10 * 30 + 10 * 20
expect load_of([line([(0, 0), (10, 10)])]) == 14 * 14
expect load_of([line([(0, 0), (6, 0)])]) == 10 * 10
expect load_of([]) == 0

// A slow model, which tries every pair of steps.
fn load_by_pairs(strokes: [Stroke]) -> Int {
  steps = strokes.flat_map(stroke => List.filled_by(stroke.points.size - 1, i => {
    (from, to) = (stroke.points[i], stroke.points[i + 1])
    length = F64(to.x - from.x).hypot(F64(to.y - from.y)).round().to_int_clamped()
    (to.x / 10, to.y / 10, max(length, 10))
  }))

  steps.sum(
    a => steps.filter(b => (a.0 - b.0).abs() <= 1 and (a.1 - b.1).abs() <= 1).sum(b => a.2 * b.2)
  )
}

type Near = Int where 0 <= it <= 80

test "the load is that of each pair of steps that lie close, and erasing a line never adds to it" (
  ends: List<(Near, Near, Near, Near)>,
) {
  strokes = ends[..min(ends.size, 12)].map(((a, b, c, d)) => line([(a, b), (c, d)]))
  expect load_of(strokes) == load_by_pairs(strokes)
  for i in 0..strokes.size {
    expect load_of(strokes[..i] + strokes[i + 1..]) <= load_of(strokes)
  }
}

expect not is_too_much([knot(632)])
expect is_too_much([knot(633)])
