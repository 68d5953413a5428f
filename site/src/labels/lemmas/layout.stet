// Why moving one label leaves the others clear.
part of layout

// Each label is still its spot's, and those that had room at home still have it.
spec fn keeps_to(labels: [Label], homes: [Label], floor: Vector) -> Bool {
  labels.size == homes.size and every i, home in homes {
    labels[i].text == home.text
      and identical(labels[i].spot, home.spot)
      and if is_clear(homes, i, floor) { identical(labels[i], home) and is_clear(labels, i, floor) }
  }
}

proof fn leaves_others_clear(labels: [Label], i: Int, moved: Label, floor: Vector) {
  require 0 <= i < labels.size and moved.has_room(all_but(labels, i), floor)
  claim every j, other in labels { i == j or other.pill.gap_to(moved.pill) >= 0.0 }
}
