// What a press on the floor means: the point of a line that it's aimed at, or the spot.
import ./outcome { Outcome }
import ./page_scale { pixel_for, ring_outer_radius }
import ./point { Point, floor_width }
import ./segment { Segment, segments_of }
import ./sketch { Sketch, max_spots }
import ./stroke { Stroke }

// How far off a press may be, in the floor's units. Within `reach` of a line it means that line,
// and within `ring` of a spot it's inside that spot's ring.
pub data Tolerance { reach: Int, ring: F64 }

const reach_pixels = 18.0
const least_reach = 20
const most_reach = 60

// For a floor that's shown this many pixels wide. Both are larger on a small screen.
pub fn Tolerance.new(shown_width: F64) -> Tolerance {
  Tolerance {
    reach: (reach_pixels * F64(floor_width) / shown_width).to_int_clamped(least_reach, most_reach),
    ring: ring_outer_radius * pixel_for(shown_width.round().to_int_clamped()),
  }
}

// If the floor is resized during a press, the reach stays as it began, as the eraser's trail does.
// A ring is as large as it's painted now.
pub fn Tolerance.resized(self, shown_width: F64) -> Tolerance {
  Tolerance { ..Tolerance(shown_width), reach: @reach }
}

pub fn put_salamander(before: Sketch, place: Point, reach: Int) -> Outcome {
  start = snap(before, place, reach) else return :refused("Put the salamander on a line.")
  :changed(Sketch { ..before, start })
}

// Removes the closest spot that the press means, or else marks one.
pub fn toggle_spot(before: Sketch, place: Point, tolerance: Tolerance) -> Outcome {
  Tolerance { reach, ring } = tolerance
  pressed = snap(before, place, reach) else return :refused("Put the spot on a line.")

  // Where a line doubles back, the point that would be marked may be far along it from the press. A
  // spot on that very point is meant all the same, or there would be two in one place.
  meant = before.spots.filter(it => {
    it.is_within(reach, place)
      and (it == pressed or it.distance(place) <= ring or leads_to(before, it, place, reach))
  })

  if meant.min_by(it => it.distance_squared(place)) is some(closest) {
    return :changed(Sketch { ..before, spots: before.spots.filter(it => it != closest) })
  }

  if before.spots.size >= max_spots { return :refused("A finale has at most {max_spots} spots.") }
  :changed(Sketch { ..before, spots: before.spots + [pressed] })
}

// The point that a press means, if any is within reach: the closest one of the line whose edge is
// closest. The salamander and the spots stand on such points.
pub fn snap(sketch: Sketch, place: Point, reach: Int) -> Point? {
  claim if result is none {
    sketch.strokes.all(stroke => not stroke.passes_within(reach, place))
  }

  claim if result is some(point) {
    sketch.has_kindling_at(point) and point.is_within(reach, place)
  }

  best_foothold(sketch, place, reach).map(it => it.point)
}

// Whether the line that a press means leads to this point in no more than `reach`. Where lines
// share the point that it means, and are as close, it means each of them.
fn leads_to(sketch: Sketch, target: Point, place: Point, reach: Int) -> Bool {
  best = best_foothold(sketch, place, reach) else return false
  sketch.strokes.any(stroke => {
    stroke.points.has(target)
      and footholds_on(stroke, place, reach).has(best)
      and ways_along(stroke, place, target).any(way => way <= F64(reach))
  })
}

// How far it is along a line to one of its points, from where the line is closest to a place. There
// are several ways if it passes either of those twice, or ends where it began.
fn ways_along(stroke: Stroke, place: Point, target: Point) -> List<F64> {
  segments = segments_of([stroke])
  closest = segments.map(it => it.closest_to(place).distance_squared(place)).min()
  var length = 0.0, starts = List<F64>(), ends = List<F64>()
  if stroke.points[0] == target { ends.push(0.0) }
  for segment in segments {
    foot = segment.closest_to(place)
    if foot.distance_squared(place) == closest { starts.push(length + segment.from.distance(foot)) }
    length += segment.from.distance(segment.to)
    if segment.to == target { ends.push(length) }
  }

  ways = starts.flat_map(start => ends.map(end => (end - start).abs()))
  if stroke.tip() == stroke.points[0] { ways + ways.map(way => length - way) } else { ways }
}

// A point of a line, and how far a press is from the kindling that runs to and from that point.
data Foothold { point: Point, gap: F64 }

fn best_foothold(sketch: Sketch, place: Point, reach: Int) -> Foothold? {
  sketch.strokes
    .flat_map(stroke => footholds_on(stroke, place, reach))
    .min_by(it => (it.gap, it.point.distance_squared(place)))
}

fn footholds_on(stroke: Stroke, place: Point, reach: Int) -> List<Foothold> {
  claim if result.is_empty() { not stroke.passes_within(reach, place) }
  claim every it in result {
    stroke.points.has(it.point) and it.point.is_within(reach, place)
  }

  var footholds = List<Foothold>()
  for i, point in stroke.points {
    invariant if footholds.is_empty() {
      every earlier in stroke.points[..i] { not earlier.is_within(reach, place) }
    }

    if not point.is_within(reach, place) { continue }
    thickness = stroke.thickness
    before = Segment { from: stroke.points.get(i - 1) else point, to: point, thickness }
    after = Segment { from: point, to: stroke.points.get(i + 1) else point, thickness }
    footholds.push(Foothold { point, gap: min(before.gap_to(place), after.gap_to(place)) })
  }

  footholds
}
