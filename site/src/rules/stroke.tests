import ./helpers { at, line }

expect line([(0, 0), (24, 9)]).points == [at(0, 0), at(8, 3), at(16, 6), at(24, 9)]
expect line([(5, 5), (5, 5)]).points == [at(5, 5)]

test "a stroke reaches its target in short steps" (from: Point, to: Point) {
  stroke = Stroke.through(5, [from, to])
  expect stroke.tip() == to
  for i in 1..stroke.points.size {
    (a, b) = (stroke.points[i - 1], stroke.points[i])
    expect 1 <= max((a.x - b.x).abs(), (a.y - b.y).abs()) <= longest_step
  }
}
