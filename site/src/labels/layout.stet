// Where labels go. Sizes here are in the labels' own pixels, and `floor` is the floor's size.
import math { pi, tau }
import ../rules/page_scale { ring_outer_radius }
import ../vector { Vector }
import ./shapes { Pill, Pointer }

part lemmas/layout

// `distance` is how far the label is from its spot if it has had to move, and 0 if it's at home.
pub data Label { text: Text, spot: Vector, pill: Pill, distance: Int = 0 }

fn Label.ring(self) -> Pill { Pill { center: @spot, half: 0.0, radius: ring_outer_radius } }

// A label that has moved is tied to its spot, from the ring to the closest part of the label.
pub fn Label.pointer(self) -> Pointer? {
  if @distance == 0 { return none }
  Pill { center, half, .. } = @pill
  to = Vector { x: @spot.x.clamp(center.x - half, center.x + half), y: center.y }
  way = to - @spot
  Pointer { from: @spot + way * (ring_outer_radius / way.x.hypot(way.y)), to }
}

// Every label lies whole on the floor, and covers no other label and no ring.
pub spec fn are_all_clear(labels: [Label], floor: Vector) -> Bool {
  every i in 0..labels.size { is_clear(labels, i, floor) }
}

spec fn is_clear(labels: [Label], i: Int, floor: Vector) -> Bool {
  label = labels.get(i) else return false
  label.pill.gap_to_walls(floor) >= 0.0 and every j, other in labels {
    label.pill.gap_to(other.ring()) >= 0.0 and (i == j or label.pill.gap_to(other.pill) >= 0.0)
  }
}

// A label is round if it has one letter, and each further letter adds this much at each end.
const half_letter = 3.2
const label_radius = 9.5

// The line that a label is painted along needs some length, even for one letter.
const least_half = 0.05

// At home, that line is this far above or below the spot, and at least this far from a side wall.
const rise = 23.0
const side_margin = 12.0

// A spot that's closer than this to the top wall has no room above it.
const headroom = 36.0

// A label's home is above its spot, unless that would put it off the floor.
pub fn at_home(text: Str, spot: Vector, floor: Vector) -> Label {
  half = F64(text.size - 1) * half_letter + least_half
  margin = half + side_margin
  center = Vector {
    x: spot.x.clamp(margin, floor.x - margin),
    y: spot.y + if spot.y < headroom { rise } else { -rise },
  }

  Label { text, spot, pill: Pill { center, half, radius: label_radius } }
}

// Much depends on which label chooses first, so each has a try at that.
pub fn best_arrangement(homes: [Label], floor: Vector) -> List<Label> {
  tries = List.filled_by(homes.size, first => arrange(homes, first, floor))
  tries.min_by(total_cost) else []
}

// The labels that have no room at home wait inside their rings, and take turns to find a place.
// After one round they all have one, and each later move lowers their cost, so the rounds end.
fn arrange(homes: [Label], first: Size, floor: Vector) -> List<Label> {
  require first < homes.size
  claim result.size == homes.size and are_all_clear(result, floor)
  claim every i, home in homes {
    result[i].text == home.text and identical(result[i].spot, home.spot)
  }

  // A label that has room at home stays there.
  claim every i, home in homes {
    if is_clear(homes, i, floor) { identical(result[i], home) }
  }

  var labels = List.filled_by(homes.size, i => {
    if has_room_among(homes, i, floor) {
      homes[i]
    } else {
      Label { ..homes[i], pill: homes[i].ring() }
    }
  })

  var is_settled = false
  while not is_settled {
    invariant keeps_to(labels, homes, floor) and (not is_settled or are_all_clear(labels, floor))

    is_settled = true
    for turn in 0..homes.size {
      invariant keeps_to(labels, homes, floor)
      invariant every k in 0..homes.size {
        if is_settled and (first <= k < first + turn or k + homes.size < first + turn) {
          is_clear(labels, k, floor)
        }
      }

      i = if first + turn < homes.size { first + turn } else { first + turn - homes.size }
      if has_room_among(homes, i, floor) { continue }
      others = all_but(labels, i)
      best = best_place(homes[i], others, floor)
      if not has_room_among(labels, i, floor) or best.cost(others) < labels[i].cost(others) {
        proof leaves_others_clear(labels, i, best, floor)
        labels[i] = best
        is_settled = false
      }
    }
  }

  labels
}

fn has_room_among(labels: [Label], i: Int, floor: Vector) -> Bool {
  claim result == is_clear(labels, i, floor)

  labels[i].has_room(all_but(labels, i), floor)
}

fn all_but(labels: [Label], i: Int) -> List<Label> { labels[..i] + labels[i + 1..] }

fn Label.has_room(self, others: [Label], floor: Vector, gap: F64 = 0.0) -> Bool {
  @pill.gap_to_walls(floor) >= gap
    and @pill.gap_to(@ring()) >= gap
    and others.all(other => @pill.gap_to(other.pill) >= gap and @pill.gap_to(other.ring()) >= gap)
}

// A pointer that runs into a label, a ring or another pointer is hard to follow, so a label would
// go this much farther to avoid that.
const label_cost = 150
const ring_cost = 90
const crossing_cost = 60

fn Label.cost(self, others: [Label]) -> Int {
  mine = @pointer()
  var cost = @distance
  for other in others {
    theirs = other.pointer()
    if mine?.meets(other.pill) == true { cost += label_cost }
    if theirs?.meets(@pill) == true { cost += label_cost }
    if mine?.meets(other.ring()) == true { cost += ring_cost }
    if mine is some(a) and theirs is some(b) and a.parts(b) and b.parts(a) { cost += crossing_cost }
  }

  cost
}

fn total_cost(labels: [Label]) -> Int {
  List.filled_by(labels.size, i => labels[i].cost(all_but(labels, i))).sum()
}

// A label that has moved keeps this clear of the rest, and leaves this much of its pointer to see.
const elbow_room = 3.0
const shortest_pointer = 11.0

// It only goes farther than this if there's no room closer.
const near_distance = 132

// Seven labels and eight rings can't fill all that's this close to a spot, even in a corner.
const farthest_distance = 360

// Tries its home, and then circles round the spot, until those are too far off to be any better.
fn best_place(home: Label, others: [Label], floor: Vector) -> Label {
  claim result.has_room(others, floor)
  claim result.text == home.text and identical(result.spot, home.spot)

  var best: Label? = if home.has_room(others, floor) { home } else { none }
  var least = home.cost(others)
  for distance in 30..=farthest_distance by 6 {
    invariant if best is some(it) {
      it.has_room(others, floor) and it.text == home.text and identical(it.spot, home.spot)
    }

    if best is not none and (distance >= least or distance > near_distance) { break }
    for step in 0..distance {
      center =
        home.spot + Vector.at_angle(pi / 2.0 + tau * F64(step) / F64(distance)) * F64(distance)
      moved = Label { ..home, pill: Pill { ..home.pill, center }, distance }
      if moved.pill.gap_to(home.ring()) < shortest_pointer { continue }
      if not moved.has_room(others, floor, gap: elbow_room) { continue }
      cost = moved.cost(others)
      if best is none or cost < least {
        best = moved
        least = cost
      }
    }
  }

  best else panic("there's always room somewhere")
}
