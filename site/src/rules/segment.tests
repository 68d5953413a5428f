import ./helpers { at }

fn segment(from: Point, to: Point) -> Segment { Segment { from, to, thickness: 5 } }

test "a crossing that's halfway between places is the same place, seen from either line" {
  (down, up) = (segment(at(0, 0), at(7, 7)), segment(at(0, 7), at(7, 0)))
  expect down.crossing(up) == at(4, 4) and up.crossing(down) == at(4, 4)
}

test "the closest point is an end, or straight across" {
  level = segment(at(10, 10), at(20, 10))
  expect [at(0, 0), at(13, 30), at(25, 10)].map(place => level.closest_to(place))
    == [at(10, 10), at(13, 10), at(20, 10)]
}
