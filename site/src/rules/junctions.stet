// Chooses which contacts become junctions. Joining them all would fill a scribble with stretches,
// so a contact is left out if the fire already has a short way between its two points.
import ./point { Point }
import ./segment { Segment }

// Two segments, by their positions, and the point of each at which they're closest. It counts as a
// crossing if one goes on from where the other ends.
pub data Contact { first: Int, second: Int, on_first: Point, on_second: Point, is_crossing: Bool }

pub spec fn Contact.is_among(self, segments: [Segment]) -> Bool {
  (some(a), some(b)) = (segments.get(@first), segments.get(@second)) else return false
  a.touches(b) and a.passes_through(@on_first) and b.passes_through(@on_second)
}

// How much longer than the step across a contact a short way may be. The first is enough to go
// round a corner, and the second joins lines that run side by side about every 30 units. With the
// step across and a segment of each line, that makes the 80 units by which one may trail.
const detour_at_an_angle = 18
const detour_side_by_side = 40

pub fn junctions_among(segments: [Segment], take contacts: List<Contact>) -> List<Contact> {
  claim every junction in result { (old contacts).has(junction) }

  // Crossings come first, and are all kept. Then lines are joined where they come closest.
  contacts.sort_by(it => if it.is_crossing {
    -1
  } else {
    it.on_first.distance_squared(it.on_second)
  })

  limits = contacts.map(contact => longest_way(segments, contact))
  var contacts_on = List.filled(segments.size, List<Int>())
  for i, contact in contacts {
    contacts_on[contact.first].push(i)
    contacts_on[contact.second].push(i)
  }

  var junctions = List<Contact>()
  var ways = Ways(segments.size)
  var has_way = List.filled(contacts.size, false)
  for i, contact in contacts {
    if not contact.is_crossing and not has_way[i] {
      ways.search(contact, limits[i])

      // In a scribble, one search settles many of the segment's contacts.
      for other in contacts_on[contact.second] {
        has_way[other] = has_way[other] or ways.has_found(contacts[other], limits[other])
      }
    }

    if not has_way[i] {
      ways.join(contact)
      junctions.push(contact)
    }
  }

  junctions
}

// Ways are measured in half units, by this estimate, which is quicker than a square root. It's
// never too short, and at most 12% too long.
fn span(from: Point, to: Point) -> Int {
  (across, down) = ((from.x - to.x).abs(), (from.y - to.y).abs())
  across + down + max(across, down)
}

fn longest_way(segments: [Segment], contact: Contact) -> Int {
  is_beside = segments[contact.first].runs_beside(segments[contact.second])
  detour = if is_beside { detour_side_by_side } else { detour_at_an_angle }
  span(contact.on_first, contact.on_second) + 2 * detour
}

// The ways that fire can go, by the junctions so far.
type Ways {
  // For each segment, where a flame can leave it.
  turns: List<List<Turn>>,
  // For each segment, how it was reached by the last search that did so.
  visits: List<Visit?>,
  searches: Int = 0,
}

data Turn { from: Point, onto: Int, to: Point, length: Int }
data Visit { search: Int, segment: Int, place: Point, length: Int }

fn Ways.new(segments: Size) -> Ways {
  Ways { turns: List.filled(segments, List<Turn>()), visits: List.filled(segments, none) }
}

fn Ways.join(edit self, contact: Contact) {
  Contact { first, second, on_first, on_second, .. } = contact
  length = span(on_first, on_second)
  @turns[first].push(Turn { from: on_first, onto: second, to: on_second, length })
  @turns[second].push(Turn { from: on_second, onto: first, to: on_first, length })
}

// Goes out from a contact's second point, wherever its first could still be reached within the
// limit. It enters each segment once, and so may miss a way, which only costs a spare junction.
fn Ways.search(edit self, contact: Contact, limit: Int) {
  @searches += 1
  start = Visit { search: @searches, segment: contact.second, place: contact.on_second, length: 0 }

  @visits[start.segment] = start
  var waiting = Deque<Visit>()
  waiting.push_back(start)
  while waiting.pop_front() is some(visit) {
    for turn in @turns[visit.segment] {
      if @visits[turn.onto]?.search == @searches { continue }
      length = visit.length + span(visit.place, turn.from) + turn.length
      if length + span(turn.to, contact.on_first) > limit { continue }
      next = Visit { search: @searches, segment: turn.onto, place: turn.to, length }
      @visits[turn.onto] = next
      waiting.push_back(next)
    }
  }
}

// If one search reached both segments, there's a way between them through where it started.
fn Ways.has_found(self, contact: Contact, limit: Int) -> Bool {
  a = @visits[contact.first] else return false
  b = @visits[contact.second] else return false
  if a.search != b.search { return false }
  a.length_to(contact.on_first) + b.length_to(contact.on_second) <= limit
}

fn Visit.length_to(self, place: Point) -> Int { @length + span(@place, place) }
