// All that a person has put on the oven floor. Everything else is worked out from it.
import json { Json }
import ./point { Point }
import ./stroke { Stroke }

pub const max_spots = 8

pub data Sketch { strokes: List<Stroke> = [], start: Point? = none, spots: List<Point> = [] }
pub Sketch is Json

// Saved text may be damaged, so this only takes a sketch that gestures could have made.
pub fn Sketch.from_saved(text: Str) -> Sketch? {
  claim if result is some(sketch) { sketch.is_tidy() }

  sketch = try json.try_decode<Sketch>(text)
  if sketch.is_tidy() { sketch } else { none }
}

// Every line has some length, the salamander and the spots stand on lines, and there are at most
// eight spots, each in a place of its own.
pub fn Sketch.is_tidy(self) -> Bool {
  @strokes.all(stroke => stroke.points.size >= 2)
    and (if @start is some(start) { @has_kindling_at(start) } else { true })
    and @spots.size <= max_spots  // This comes first, since a link may have any number.
    and @spots.all(spot => @has_kindling_at(spot) and @spots.count(other => other == spot) == 1)
}

pub fn Sketch.has_kindling_at(self, place: Point) -> Bool {
  @strokes.any(stroke => stroke.points.has(place))
}

// Leaves out the strokes at these positions, and whatever then has no line to stand on.
pub fn Sketch.without_strokes(self, positions: Set<Int>) -> Sketch {
  claim if @is_tidy() { result.is_tidy() }

  var rest = Sketch {}
  for position, stroke in @strokes {
    if not positions.has(position) { rest.strokes.push(stroke) }
  }

  rest.spots = @spots.filter(spot => rest.has_kindling_at(spot))
  if @start is some(start) and rest.has_kindling_at(start) { rest.start = start }
  rest
}
