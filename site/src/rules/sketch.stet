// All that a person has put on the oven floor. Everything else is worked out from it.
import ./point { Point }
import ./stroke { Stroke }

pub const max_spots = 8

pub data Sketch { strokes: List<Stroke> = [], start: Point? = none, spots: List<Point> = [] }

// The closest point of any line, if one is within reach. The salamander and the spots stand on
// such points.
pub fn Sketch.snap(self, place: Point, reach: Int) -> Point? {
  @strokes
    .flat_map(stroke => stroke.points.filter(point => point.is_within(reach, place)))
    .min_by(point => point.distance_squared(place))
}

pub fn Sketch.has_kindling_at(self, place: Point) -> Bool {
  @strokes.any(stroke => stroke.points.has(place))
}

// Leaves out the strokes at these positions, and whatever then has no line to stand on.
pub fn Sketch.without_strokes(self, positions: Set<Int>) -> Sketch {
  var rest = Sketch {}
  for position, stroke in @strokes {
    if not positions.has(position) { rest.strokes.push(stroke) }
  }

  rest.spots = @spots.filter(spot => rest.has_kindling_at(spot))
  if @start is some(start) and rest.has_kindling_at(start) { rest.start = start }
  rest
}
