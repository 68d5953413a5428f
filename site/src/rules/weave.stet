// Turns strokes into a network, with a junction wherever they cross or touch.
import ./network { Network }
import ./point { Point }
import ./segment { Segment, forgiven_gap, segments_of }
import ./stroke { Stroke, longest_step, thickest }

// Lines that run side by side are joined about this often.
const junction_spacing = 24

// Two segments that touch begin in the same cell of this size, or in neighboring ones.
const cell_size = 2 * longest_step + thickest + forgiven_gap

// Two segments, by their positions, and the point of each at which they meet.
data Contact { first: Int, second: Int, on_first: Point, on_second: Point, is_crossing: Bool }

pub fn weave(strokes: [Stroke]) -> Network {
  segments = segments_of(strokes)
  var network = Network()
  var cuts = segments.map(segment => List.filled(1, segment.to))
  for contact in junctions_among(segments, contacts_between(segments)) {
    cuts[contact.first].push(contact.on_first)
    cuts[contact.second].push(contact.on_second)

    // Where only the lines' edges touch, a short stretch joins their middles.
    thickness = min(segments[contact.first].thickness, segments[contact.second].thickness)
    network.lay(contact.on_first, contact.on_second, thickness)
  }

  for i, segment in segments {
    var from = segment.from
    for cut in cuts[i].sorted_by(place => place.distance_squared(segment.from)) {
      network.lay(from, cut, segment.thickness)
      from = cut
    }
  }

  network
}

pub fn cell_of(place: Point) -> Int { place.y / cell_size * cells_across + place.x / cell_size }

// This is more than fit on the floor, so that one row's cells aren't next to the next row's.
const cells_across = 64
const neighboring_cells = List.filled_by(9, i => (i / 3 - 1) * cells_across + i % 3 - 1)

fn contacts_between(segments: [Segment]) -> List<Contact> {
  var contacts = List<Contact>()
  var cells = Map<Int, List<Int>>()
  for second, segment in segments {
    cell = cell_of(segment.from)
    for offset in neighboring_cells {
      earlier = cells.get(cell + offset) else continue
      contacts.append(earlier.filter_map(first => contact_of(segments, first, second)))
    }

    cells.get_or_insert(cell, []).push(second)
  }

  contacts
}

fn contact_of(segments: [Segment], first: Int, second: Int) -> Contact? {
  a = segments[first]
  b = segments[second]
  reach = (a.thickness + b.thickness) / 2 + forgiven_gap
  if not a.from.is_within(reach + 3 * longest_step, b.from) { return none }
  if a.stroke == b.stroke and second == first + 1 { return none }
  is_crossing = a.crossing(b) is not none

  // A stroke is always close to where it has just been, which is no junction.
  if not is_crossing
      and a.stroke == b.stroke
      and b.along - a.along < F64(3 * reach + 2 * longest_step) {
    return none
  }

  if not a.touches(b) { return none }
  (on_first, on_second) = a.closest_points(b)
  Contact { first, second, on_first, on_second, is_crossing }
}

// Keeps every crossing. Where two strokes only touch, it keeps the closest contact in each area.
fn junctions_among(segments: [Segment], take contacts: List<Contact>) -> List<Contact> {
  contacts.sort_by(it => if it.is_crossing {
    -1
  } else {
    it.on_first.distance_squared(it.on_second)
  })

  var junctions = List<Contact>()
  var places_by_strokes = Map<(Int, Int), List<Point>>()
  for contact in contacts {
    strokes = (segments[contact.first].stroke, segments[contact.second].stroke)
    edit places = places_by_strokes.get_or_insert(strokes, [])
    if contact.is_crossing
        or not places.any(it => it.is_within(junction_spacing, contact.on_first)) {
      places.push(contact.on_first)
      junctions.push(contact)
    }
  }

  junctions
}
