// Why moving one label leaves the others clear.
part of labels

// Each label is still its spot's, and those that had room at home still have it.
spec fn keeps_to(labels: [Label], homes: [Label], floor: Vector) -> Bool {
  labels.size == homes.size and every i, home in homes {
    labels[i].text == home.text
      and identical(labels[i].spot, home.spot)
      and if is_clear(homes, i, floor) { identical(labels[i], home) and is_clear(labels, i, floor) }
  }
}

proof fn leaves_others_clear(labels: [Label], i: Int, moved: Label, floor: Vector) {
  require 0 <= i < labels.size and moved.has_room(all_but(labels, i), floor)
  claim every j, other in labels { i == j or other.pill.gap_to(moved.pill) >= 0.0 } by {
    is_as_far_back(moved.pill, other.pill)
  }
}

proof fn is_as_far_back(a: Pill, b: Pill) {
  claim if a.gap_to(b) >= 0.0 { b.gap_to(a) >= 0.0 }

  prove identical(apart(a.center.x, b.center.x), apart(b.center.x, a.center.x))
  prove identical(apart(a.center.y, b.center.y), apart(b.center.y, a.center.y))
  prove identical(a.half + b.half, b.half + a.half)
  prove identical(a.radius + b.radius, b.radius + a.radius)
}
