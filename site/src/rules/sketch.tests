import ./helpers { at, line }
import ./patterns { Pattern }

fn cross() -> Sketch {
  Sketch {
    strokes: [line([(0, 100), (200, 100)]), line([(100, 0), (100, 200)])],
    start: at(0, 100),
    spots: [at(200, 100), at(100, 100), at(100, 0)],
  }
}

test "erasing a line takes away what stood only on that line" {
  rest = cross().without_strokes(Set.of([0]))
  expect rest.strokes == [line([(100, 0), (100, 200)])]
  expect rest.start is none
  expect rest.spots == [at(100, 100), at(100, 0)]
  expect cross().without_strokes(Set.of([1])).start == at(0, 100)
}

test "a sketch reads back as it was saved" (pattern: Pattern) {
  for sketch in [pattern.sketch(), cross(), Sketch {}] {
    expect Sketch.from_saved(json.encode(sketch)) == sketch
  }
}

test "saved text that no gestures could have made is refused" {
  saved =
    `{"strokes":[{"thickness":5,"points":[{"x":0,"y":0},{"x":10,"y":0}]}],"spots":[{"x":0,"y":0}]}`
  expect Sketch.from_saved(saved)
    == Sketch { strokes: [line([(0, 0), (10, 0)])], spots: [at(0, 0)] }
  for (good, bad) in [
    (`"thickness":5`, `"thickness":17`),
    (`"x":10`, `"x":11`),
    (`"x":10`, `"x":-1`),
    (`,{"x":10,"y":0}`, ""),
    (`"spots":[{"x":0`, `"spots":[{"x":5`),
  ] {
    expect Sketch.from_saved(saved.replace(good, bad)) is none
  }
}
