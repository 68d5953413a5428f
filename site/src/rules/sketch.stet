// All that a person has put on the oven floor. Everything else is worked out from it.
import json { Json }
import ./point { Point }
import ./segment { Segment, segments_of }
import ./stroke { Stroke }

pub const max_spots = 8

pub data Sketch { strokes: List<Stroke> = [], start: Point? = none, spots: List<Point> = [] }
pub Sketch is Json

// Saved text may be damaged, so this only takes a sketch that gestures could have made.
pub fn Sketch.from_saved(text: Str) -> Sketch? {
  claim if result is some(sketch) { sketch.is_tidy() }

  sketch = try json.try_decode<Sketch>(text)
  if sketch.is_tidy() { sketch } else { none }
}

// Every line has some length, the salamander and the spots stand on lines, and there are at most
// eight spots, each in a place of its own.
pub fn Sketch.is_tidy(self) -> Bool {
  @strokes.all(stroke => stroke.points.size >= 2)
    and (if @start is some(start) { @has_kindling_at(start) } else { true })
    and @spots.size <= max_spots  // This comes first, since a link may have any number.
    and @spots.all(spot => @has_kindling_at(spot) and @spots.count(other => other == spot) == 1)
}

// The point that a press means, if any is within reach: the closest one of the line whose edge is
// closest. The salamander and the spots stand on such points.
pub fn Sketch.snap(self, place: Point, reach: Int) -> Point? {
  claim if result is none {
    @strokes.all(stroke => not stroke.passes_within(reach, place))
  }

  claim if result is some(point) { @has_kindling_at(point) and point.is_within(reach, place) }

  @best_foothold(place, reach).map(it => it.point)
}

// Whether the line that a press means leads to this point in no more than `reach`. Where lines
// share the point that it means, and are as close, it means each of them.
pub fn Sketch.leads_to(self, target: Point, place: Point, reach: Int) -> Bool {
  best = @best_foothold(place, reach) else return false
  @strokes.any(stroke => {
    stroke.points.has(target)
      and footholds_on(stroke, place, reach).has(best)
      and ways_along(stroke, place, target).any(way => way <= F64(reach))
  })
}

fn Sketch.best_foothold(self, place: Point, reach: Int) -> Foothold? {
  @strokes
    .flat_map(stroke => footholds_on(stroke, place, reach))
    .min_by(it => (it.gap, it.point.distance_squared(place)))
}

// How far it is along a line to one of its points, from where the line is closest to a place. There
// are several ways if it passes either of those twice, or ends where it began.
fn ways_along(stroke: Stroke, place: Point, target: Point) -> List<F64> {
  segments = segments_of([stroke])
  closest = segments.map(it => it.closest_to(place).distance_squared(place)).min()
  var length = 0.0, starts = List<F64>(), ends = List<F64>()
  if stroke.points[0] == target { ends.push(0.0) }
  for segment in segments {
    foot = segment.closest_to(place)
    if foot.distance_squared(place) == closest { starts.push(length + segment.from.distance(foot)) }
    length += segment.from.distance(segment.to)
    if segment.to == target { ends.push(length) }
  }

  ways = starts.flat_map(start => ends.map(end => (end - start).abs()))
  if stroke.tip() == stroke.points[0] { ways + ways.map(way => length - way) } else { ways }
}

// A point of a line, and how far a press is from the kindling that runs to and from that point.
data Foothold { point: Point, gap: F64 }

fn footholds_on(stroke: Stroke, place: Point, reach: Int) -> List<Foothold> {
  claim if result.is_empty() { not stroke.passes_within(reach, place) }
  claim every it in result {
    stroke.points.has(it.point) and it.point.is_within(reach, place)
  }

  var footholds = List<Foothold>()
  for i, point in stroke.points {
    invariant if footholds.is_empty() {
      every earlier in stroke.points[..i] { not earlier.is_within(reach, place) }
    }

    if not point.is_within(reach, place) { continue }
    thickness = stroke.thickness
    before = Segment { from: stroke.points.get(i - 1) else point, to: point, thickness }
    after = Segment { from: point, to: stroke.points.get(i + 1) else point, thickness }
    footholds.push(Foothold { point, gap: min(before.gap_to(place), after.gap_to(place)) })
  }

  footholds
}

pub fn Sketch.has_kindling_at(self, place: Point) -> Bool {
  @strokes.any(stroke => stroke.points.has(place))
}

// Leaves out the strokes at these positions, and whatever then has no line to stand on.
pub fn Sketch.without_strokes(self, positions: Set<Int>) -> Sketch {
  claim if @is_tidy() { result.is_tidy() }

  var rest = Sketch {}
  for position, stroke in @strokes {
    if not positions.has(position) { rest.strokes.push(stroke) }
  }

  rest.spots = @spots.filter(spot => rest.has_kindling_at(spot))
  if @start is some(start) and rest.has_kindling_at(start) { rest.start = start }
  rest
}
