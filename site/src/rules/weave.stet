// Turns strokes into a network, with a junction wherever they cross or touch.
import ./junctions { Contact, junctions_among }
import ./network { Network }
import ./point { Point }
import ./segment { Segment, forgiven_gap, segments_of }
import ./stroke { Stroke, longest_step, thickest }

// Two segments that touch begin in the same cell of this size, or in neighboring ones.
const cell_size = 2 * longest_step + thickest + forgiven_gap

pub fn weave(strokes: [Stroke]) -> Network {
  segments = segments_of(strokes)
  var network = Network()
  var cuts = segments.map(segment => List.filled(1, segment.to))
  for contact in junctions_among(segments, contacts_between(segments)) {
    cuts[contact.first].push(contact.on_first)
    cuts[contact.second].push(contact.on_second)

    // Where only the lines' edges touch, a short stretch joins their middles.
    thickness = min(segments[contact.first].thickness, segments[contact.second].thickness)
    network.lay(contact.on_first, contact.on_second, thickness, is_bridge: true)
  }

  for i, segment in segments {
    var from = segment.from
    for cut in cuts[i].sorted_by(place => place.distance_squared(segment.from)) {
      network.lay(from, cut, segment.thickness)
      from = cut
    }
  }

  network
}

pub fn cell_of(place: Point) -> Int { place.y / cell_size * cells_across + place.x / cell_size }

// This is more than fit on the floor, so that one row's cells aren't next to the next row's.
const cells_across = 64
const neighboring_cells = List.filled_by(9, i => (i / 3 - 1) * cells_across + i % 3 - 1)

fn contacts_between(segments: [Segment]) -> List<Contact> {
  var contacts = List<Contact>()
  var cells = Map<Int, List<Int>>()
  for second, segment in segments {
    cell = cell_of(segment.from)
    for offset in neighboring_cells {
      earlier = cells.get(cell + offset) else continue
      contacts.append(earlier.filter_map(first => contact_of(segments, first, second)))
    }

    cells.get_or_insert(cell, []).push(second)
  }

  contacts
}

fn contact_of(segments: [Segment], first: Int, second: Int) -> Contact? {
  a = segments[first]
  b = segments[second]
  reach = (a.thickness + b.thickness) / 2 + forgiven_gap
  if not a.from.is_within(reach + 3 * longest_step, b.from) or not a.touches(b) { return none }
  (on_first, on_second) = a.closest_points(b)
  is_crossing = a.to == b.from or a.crossing(b) is not none
  Contact { first, second, on_first, on_second, is_crossing }
}
