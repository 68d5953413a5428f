import ./helpers { at, line }

test "the letters, worked by hand" {
  strokes = [line([(1200, 27), (1190, 30), (1190, 20)], 9), line([(0, 0), (10, 10)], 3)]
  expect spell(strokes) == "jbueabbanka-daaaaaauu-"
  expect strokes_in("jbueabbanka-daaaaaauu-") == strokes
}

test "letters that spell no line are refused" {
  expect strokes_in("faaaaaaul-") == [line([(0, 0), (10, 1)])]
  for bad in [
    "faaaaaaul",  // It has no end.
    "faaaaaau-",  // It has half of a step.
    "faaaaa-",
    "baaaaaaul-",  // It's too thin,
    "raaaaaaul-",  // or too thick.
    "fbufaaaak-",  // It begins off the floor,
    "faaaaaajk-",  // or leaves it.
    "faaaaaavk-",  // Its step is too long,
    "faaaaaakk-",  // or of no length.
    "faaaaaAul-",
  ] {
    expect strokes_in(bad) is none
  }
}

test "any lines read back as they were spelled" (lines: List<(Thickness, Point, List<Point>)>) {
  strokes = lines.map(((thickness, first, rest)) => Stroke.through(thickness, [first] + rest))
  expect strokes_in(spell(strokes)) == strokes
}
