// Turns strokes into a network, with a junction wherever they cross or touch.
import ./junctions { Contact, junctions_among }
import ./network { Network }
import ./point { Point }
import ./segment {
  Segment, drawn_in, ends_at_its_farthest, forgiven_gap, passes_through_its_ends, segments_of,
}
import ./stroke { Stroke, longest_step, thickest }
import ./tracing { retraces, retraces_to }

// Two segments that touch begin in the same cell of this size, or in neighboring ones.
const cell_size = 2 * longest_step + thickest + forgiven_gap

pub fn weave(strokes: [Stroke]) -> Network {
  // Every line is in the network, whole and once, and all that's added is bridges where lines
  // touch.
  claim retraces(result.lines(), drawn_in(strokes))
  claim every bridge in result.bridges() {
    any a in drawn_in(strokes) {
      any b in drawn_in(strokes) {
        a.touches(b) and a.passes_through(bridge.from) and b.passes_through(bridge.to)
      }
    }
  }

  // The salamander and the spots stand on the points of lines, so each of those needs a joint.
  claim every segment in drawn_in(strokes) { has_ends_of(result, segment) }

  segments = segments_of(strokes)
  var network = Network()
  var cuts = segments.map(segment => List.filled(1, segment.to))
  prove every i, segment in segments { are_cuts_of(cuts[i], segment) } by {
    passes_through_its_ends(segment)
  }

  for contact in junctions_among(segments, contacts_between(segments)) {
    invariant cuts.size == segments.size and network.lines().is_empty()
    invariant every i, segment in segments { are_cuts_of(cuts[i], segment) }
    invariant every bridge in network.bridges() {
      any a in segments {
        any b in segments {
          a.touches(b) and a.passes_through(bridge.from) and b.passes_through(bridge.to)
        }
      }
    }

    cuts[contact.first].push(contact.on_first)
    cuts[contact.second].push(contact.on_second)

    // Where only the lines' edges touch, a short stretch joins their middles.
    thickness = min(segments[contact.first].thickness, segments[contact.second].thickness)
    network.lay(contact.on_first, contact.on_second, thickness, is_bridge: true)
  }

  spec bridges = network.bridges()
  for i, segment in segments {
    invariant retraces(network.lines(), segments[..i]) and network.bridges() == bridges
    invariant every laid in segments[..i] { has_ends_of(network, laid) }

    lay_through(edit network, segment, cuts[i], proof_only(segments[..i]))
    prove segments[..i] + [segment] == segments[..i + 1]
  }

  network
}

spec fn has_ends_of(network: Network, segment: Segment) -> Bool {
  network.joints.has(segment.from) and network.joints.has(segment.to)
}

spec fn are_cuts_of(cuts: [Point], segment: Segment) -> Bool {
  cuts.has(segment.to) and every cut in cuts { segment.passes_through(cut) }
}

fn lay_through(
  edit network: Network,
  segment: Segment,
  cuts: [Point],
  earlier: ProofOnly<[Segment]>,
) {
  proved require are_cuts_of(cuts, segment) and retraces(network.lines(), earlier)
  claim retraces(network.lines(), earlier + [segment])
  claim network.bridges() == old network.bridges()
  claim network.joints.starts_with(old network.joints)
  claim segment.from == segment.to or has_ends_of(network, segment)

  var from = segment.from
  in_order = cuts.sorted_by(place => place.distance_squared(segment.from))
  for done, cut in in_order {
    invariant from == if done == 0 { segment.from } else { in_order[done - 1] }
    invariant retraces_to(network.lines(), earlier, segment, from)
    invariant from == segment.from
      or (network.joints.has(segment.from) and network.joints.has(from))

    prove segment.passes_through(cut)
    prove from.distance_squared(segment.from) <= cut.distance_squared(segment.from)
    prove if cut == segment.from { from == cut }
    network.lay(from, cut, segment.thickness)
    from = cut
  }

  proof ends_at_its_farthest(segment, from)
}

fn cell_of(place: Point) -> Int { place.y / cell_size * cells_across + place.x / cell_size }

// This is more than fit on the floor, so that one row's cells aren't next to the next row's.
const cells_across = 64
const neighboring_cells = List.filled_by(9, i => (i / 3 - 1) * cells_across + i % 3 - 1)

fn contacts_between(segments: [Segment]) -> List<Contact> {
  claim every contact in result { contact.is_among(segments) }

  var contacts = List<Contact>()
  var cells = Map<Int, List<Int>>()
  for second, segment in segments {
    cell = cell_of(segment.from)
    for offset in neighboring_cells {
      earlier = cells.get(cell + offset) else continue
      contacts.append(earlier.filter_map(first => contact_of(segments, first, second)))
    }

    cells.get_or_insert(cell, []).push(second)
  }

  contacts
}

fn contact_of(segments: [Segment], first: Int, second: Int) -> Contact? {
  claim if result is some(contact) { contact.is_among(segments) }

  a = segments[first]
  b = segments[second]
  touching_distance = (a.thickness + b.thickness) / 2 + forgiven_gap
  if not a.from.is_within(touching_distance + 3 * longest_step, b.from) or not a.touches(b) {
    return none
  }

  (on_first, on_second) = a.closest_points(b)
  is_crossing = a.to == b.from or a.crossing(b) is not none
  Contact { first, second, on_first, on_second, is_crossing }
}
