// The straight piece between two neighboring points of a stroke.
import ./point { Point }
import ./stroke { Stroke, Thickness }

// `stroke` is its stroke's position, and `along` is how far into that stroke it begins.
pub data Segment { from: Point, to: Point, thickness: Thickness, stroke: Int, along: F64 }

pub fn segments_of(strokes: [Stroke]) -> List<Segment> {
  var segments = List<Segment>()
  for position, stroke in strokes {
    var along = 0.0
    for i in 1..stroke.points.size {
      (from, to) = (stroke.points[i - 1], stroke.points[i])
      segments.push(Segment { from, to, thickness: stroke.thickness, stroke: position, along })
      along += from.distance(to)
    }
  }

  segments
}

// This is positive on one side of the segment's line, negative on the other, and zero on it.
fn Segment.side_of(self, place: Point) -> Int {
  (@to.x - @from.x) * (place.y - @from.y) - (@to.y - @from.y) * (place.x - @from.x)
}

// Where the two cross or meet, unless they lie along the same line.
pub fn Segment.crossing(self, other: Segment) -> Point? {
  (near, far) = (other.side_of(@from), other.side_of(@to))
  if near == far or near * far > 0 or @side_of(other.from) * @side_of(other.to) > 0 { return none }
  @from.toward(@to, F64(near) / F64(near - far))
}

pub fn Segment.closest_to(self, place: Point) -> Point {
  reach = (place.x - @from.x) * (@to.x - @from.x) + (place.y - @from.y) * (@to.y - @from.y)
  @from.toward(@to, (F64(reach) / F64(@from.distance_squared(@to))).clamp(0.0, 1.0))
}

// The point of each segment that's closest to the other.
pub fn Segment.closest_points(self, other: Segment) -> (Point, Point) {
  if @crossing(other) is some(place) { return (place, place) }
  pairs = [
    (@from, other.closest_to(@from)),
    (@to, other.closest_to(@to)),
    (@closest_to(other.from), other.from),
    (@closest_to(other.to), other.to),
  ]
  pairs.min_by(((mine, theirs)) => mine.distance_squared(theirs)) else panic("there are four pairs")
}
