// What the letters of some lines are.
part of letters

pub spec fn spelled(strokes: [Stroke]) -> [u8] {
  strokes.flat_map(stroke => word_of(stroke) + ['-'])
}

spec fn word_of(stroke: Stroke) -> [u8] {
  opaque

  claim result.size == 5 + 2 * stroke.points.size
  claim every at in 0..result.size { Int(result[at]) == 97 + digit_at(stroke, at) }
  claim every c in result { c is 'a'..='z' }

  range_list(0, 5 + 2 * stroke.points.size).map(at => u8.wrap(97 + digit_at(stroke, at)))
}

spec fn digit_at(stroke: Stroke, at: Int) -> Int {
  claim 0 <= result < 26

  i = (at - 5) / 2
  if at <= 0 or i >= stroke.points.size { return stroke.thickness }
  if at < 7 {
    whole = if at < 4 { stroke.points[0].x } else { stroke.points[0].y }
    return if at % 3 == 1 {
      whole / 676
    } else if at % 3 == 2 {
      whole / 26 % 26
    } else {
      whole % 26
    }
  }

  (from, to) = (stroke.points[i - 1], stroke.points[i])
  10 + if at % 2 == 1 { to.x - from.x } else { to.y - from.y }
}
