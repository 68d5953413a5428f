import json
import ./helpers { at, corner, knot, line, sweeps }

const matched = Outcome.refused("Both sides already match.")
const too_much = Outcome.refused("That's too much kindling. Erase some first.")

fn mirrored(before: Sketch) -> Sketch {
  :changed(after) = mirror(before) else panic("Mirror was refused")
  after
}

fn added_to(strokes: List<Stroke>) -> List<Stroke> {
  mirrored(Sketch { strokes }).strokes[strokes.size..]
}

test "copies and twins come after what's there, and a second Mirror has nothing to add" {
  both = Sketch {
    strokes: corner().strokes + [line([(900, 300), (900, 200), (500, 200)])],
    start: at(300, 200),
    spots: [at(300, 300), at(700, 200), at(900, 300), at(500, 200)],
  }

  expect mirror(corner()) == :changed(both)
  expect mirror(both) == matched
}

test "a line isn't copied if its reflection is there, either way round and as thick" {
  expect added_to([
    line([(600, 100), (600, 700)]),
    line([(500, 300), (700, 300)]),
    line([(100, 500), (200, 500)]),
    line([(1100, 500), (1000, 500)], thickness: 9),
  ]) == [line([(1100, 500), (1000, 500)]), line([(100, 500), (200, 500)], thickness: 9)]
}

test "a copy is exact, and isn't drawn afresh between its ends" {
  copies = added_to([line([(0, 0), (8, 4), (15, 7)])])
  expect copies.map(it => it.points) == [[at(1200, 0), at(1192, 4), at(1185, 7)]]

  // This has the ends of that copy, but not its middle.
  near_miss = line([(1200, 0), (1193, 4), (1185, 7)])
  expect added_to([line([(0, 0), (8, 4), (15, 7)]), near_miss]).size == 2
}

test "a line that was drawn twice is copied twice" {
  (left, right) = (line([(0, 0), (50, 0)]), line([(1200, 0), (1150, 0)]))
  expect added_to([left, left]) == [right, right]
  expect mirror(Sketch { strokes: [left, left, right] }) == matched
}

// The line is its own reflection.
fn spots_across(xs: [Int]) -> Sketch {
  Sketch { strokes: [line([(500, 0), (700, 0)])], spots: xs.map(x => at(x, 0)) }
}

test "only the twins that are missing count toward the eight spots" {
  expect mirror(spots_across([510, 600, 690])) == matched
  expect mirror(spots_across([700, 510, 520, 690, 530]))
    == :changed(spots_across([700, 510, 520, 690, 530, 500, 680, 670]))
  expect mirror(spots_across([700, 510, 520, 600, 530]))
    == :refused("A finale has at most 8 spots. Mirror would make 9, so remove some first.")
}

expect mirror(Sketch { strokes: [knot(447)] }) is :changed(_)
expect mirror(Sketch { strokes: [knot(448)] }) == too_much

test "a floor that's over the limit takes twins, but no copies" {
  heavy = line(sweeps(250))
  expect mirror(Sketch { strokes: [heavy] }) == too_much
  strokes = [heavy, heavy.reflected()]
  expect mirror(Sketch { strokes }) == matched
  expect mirror(Sketch { strokes, spots: [at(300, 200)] })
    == :changed(Sketch { strokes, spots: [at(300, 200), at(900, 200)] })
}

// A slow model, from the rules in README.md. It gives the floor as if there were no limits.
fn mirrored_by_model(before: Sketch) -> Sketch {
  var after = before
  for mine in before.strokes {
    image = mine.points.map(it => (1200 - it.x, it.y))
    is_there = before.strokes.any(other => {
      points = other.points.map(it => (it.x, it.y))
      other.thickness == mine.thickness and (points == image or points.reversed() == image)
    })

    if not is_there { after.strokes.push(line(image, thickness: mine.thickness)) }
  }

  for spot in before.spots {
    if before.spots.all(other => other.x + spot.x != 1200 or other.y != spot.y) {
      after.spots.push(at(1200 - spot.x, spot.y))
    }
  }

  after
}

// There are so few places, all near the middle, that generated lines and spots often match.
type Column = Int where -2 <= it <= 2

test "Mirror does as a slow model does, and the floor can still be saved" (
  ends: List<(Column, Column, Bool, Bool)>,
  marks: List<u8>,
) {
  var before = Sketch {}
  for (from, to, is_sloped, is_thick) in ends[..min(ends.size, 8)] {
    corners = [(600 + 15 * from, 0), (600 + 15 * to, if is_sloped or from == to { 7 } else { 0 })]
    before.strokes.push(line(corners, thickness: if is_thick { 9 } else { 5 }))
  }

  points = before.strokes.flat_map(it => it.points)
  before.start = points.first()
  for mark in marks[..min(marks.size, max_spots)] {
    spot = points.get(mark % max(points.size, 1)) else break
    if not before.spots.has(spot) { before.spots.push(spot) }
  }

  expected = mirrored_by_model(before)
  if expected == before {
    expect mirror(before) == matched
  } else if expected.spots.size > 8 {
    expect mirror(before) is :refused(reason)
      and reason.starts_with("A finale has at most 8 spots.")
  } else {
    expect mirror(before) == :changed(expected) and mirror(expected) == matched
    expect Sketch.from_saved(json.encode(expected)) == expected
  }
}
