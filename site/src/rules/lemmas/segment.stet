// Why the points that are worked out on a segment do lie on it.
part of segment

proof fn passes_at(segment: Segment, place: Point, part: Int, whole: Int) {
  require place.is_along(segment.from, segment.to, part, whole)
  claim segment.passes_through(place)
}

proof fn is_on_both(a: Segment, b: Segment, place: Point) {
  spec near = b.side_of(a.from)
  spec far = b.side_of(a.to)
  spec first = a.side_of(b.from)
  spec second = a.side_of(b.to)

  require near != far and near * far <= 0 and first * second <= 0
  require place.is_along(a.from, a.to, near.abs(), (near - far).abs())

  claim b.passes_through(place)

  // The crossing is `first / (first - second)` of the way along b, so it rounds the same from
  // there.
  prove second - first == near - far
  straddle_zero(near, far)
  straddle_zero(first, second)
  if near > far {
    passes_at(b, place, -first, near - far)
  } else {
    passes_at(b, place, first, far - near)
  }
}

proof fn straddle_zero(a: Int, b: Int) {
  require a * b <= 0
  claim min(a, b) <= 0 <= max(a, b)
}

proof fn stays_between(rounded: Int, from: Int, to: Int, part: Int, whole: Int) {
  require 0 <= part <= whole and whole > 0 and is_blend(rounded, from, to, part, whole)
  claim rounded == to or (rounded - from) * (rounded - from) < (to - from) * (to - from)
}
