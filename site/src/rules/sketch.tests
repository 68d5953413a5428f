import ./helpers { at, line }

fn cross() -> Sketch {
  Sketch {
    strokes: [line([(0, 100), (200, 100)]), line([(100, 0), (100, 200)])],
    start: at(0, 100),
    spots: [at(200, 100), at(100, 100), at(100, 0)],
  }
}

expect cross().snap(at(42, 110), 20) == at(40, 100)
expect cross().snap(at(42, 130), 20) is none

test "erasing a line takes away what stood only on that line" {
  rest = cross().without_strokes(Set.of([0]))
  expect rest.strokes == [line([(100, 0), (100, 200)])]
  expect rest.start is none
  expect rest.spots == [at(100, 100), at(100, 0)]
  expect cross().without_strokes(Set.of([1])).start == at(0, 100)
}
