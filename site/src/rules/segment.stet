// The straight piece between two neighboring points of a stroke.
import ./point { Point, is_blend }
import ./stroke { Stroke, Thickness }

part lemmas/segment

// Lines glow, so edges that are this close look as if they touch.
pub const forgiven_gap = 2

// It doesn't know its stroke, so junctions can't depend on how a picture is divided into strokes.
pub data Segment { from: Point, to: Point, thickness: Thickness }

// What was drawn: a segment from each point of each stroke to the next.
pub spec fn drawn_in(strokes: [Stroke]) -> [Segment] {
  strokes.flat_map(stroke => range_list(1, stroke.points.size).map(i => piece_of(stroke, i)))
}

spec fn piece_of(stroke: Stroke, i: Int) -> Segment {
  Segment {
    from: stroke.points.get(i - 1) else stroke.points[0],
    to: stroke.points.get(i) else stroke.points[0],
    thickness: stroke.thickness,
  }
}

pub fn segments_of(strokes: [Stroke]) -> List<Segment> {
  claim result == drawn_in(strokes)
  claim every segment in result { segment.from != segment.to }

  var segments = List<Segment>()
  for stroke in strokes {
    for i in 1..stroke.points.size {
      (from, to) = (stroke.points[i - 1], stroke.points[i])
      segments.push(Segment { from, to, thickness: stroke.thickness })
    }
  }

  segments
}

spec data Share { part: Int, whole: Int }

// Whether some point of the segment rounds to this place.
pub spec fn Segment.passes_through(self, place: Point) -> Bool {
  opaque

  any share: Share { place.is_along(@from, @to, share.part, share.whole) }
}

pub proof fn passes_through_its_ends(segment: Segment) {
  claim segment.passes_through(segment.from) and segment.passes_through(segment.to)

  passes_at(segment, segment.from, 0, 1)
  passes_at(segment, segment.to, 1, 1)
}

pub proof fn ends_at_its_farthest(segment: Segment, place: Point) {
  require segment.passes_through(place)
  claim place == segment.to
    or place.distance_squared(segment.from) < segment.to.distance_squared(segment.from)

  prove every share: Share {
    if place.is_along(segment.from, segment.to, share.part, share.whole) {
      place == segment.to
        or place.distance_squared(segment.from) < segment.to.distance_squared(segment.from)
    }
  } by {
    stays_between(place.x, segment.from.x, segment.to.x, share.part, share.whole)

    // The same goes for the other axis.
    stays_between(place.y, segment.from.y, segment.to.y, share.part, share.whole)
  }
}

// This is positive on one side of the segment's line, negative on the other, and zero on it.
fn Segment.side_of(self, place: Point) -> Int {
  (@to.x - @from.x) * (place.y - @from.y) - (@to.y - @from.y) * (place.x - @from.x)
}

// This grows along the segment, from zero at `from` to its length squared at `to`.
fn Segment.progress_of(self, place: Point) -> Int {
  (place.x - @from.x) * (@to.x - @from.x) + (place.y - @from.y) * (@to.y - @from.y)
}

// Whether their drawn edges meet, or leave only a gap that's forgiven. Nothing here is rounded.
pub fn Segment.touches(self, other: Segment) -> Bool {
  width = @thickness + other.thickness + 2 * forgiven_gap
  @covers(other.from, width)
    or @covers(other.to, width)
    or other.covers(@from, width)
    or other.covers(@to, width)
    or @crossing(other) is not none
}

// Whether the segment would cover a place, if it were drawn this wide.
fn Segment.covers(self, place: Point, width: Int) -> Bool {
  (progress, length_squared) = (@progress_of(place), @progress_of(@to))
  if progress <= 0 { return 4 * place.distance_squared(@from) <= width * width }
  if progress >= length_squared { return 4 * place.distance_squared(@to) <= width * width }
  side = @side_of(place)
  4 * side * side <= width * width * length_squared
}

// Whether they're less than 30 degrees from parallel, which is when the angle's sine is under 1/2.
pub fn Segment.runs_beside(self, other: Segment) -> Bool {
  drift = @side_of(other.to) - @side_of(other.from)
  4 * drift * drift < @from.distance_squared(@to) * other.from.distance_squared(other.to)
}

// Where the two cross or meet, unless they lie along the same line.
pub fn Segment.crossing(self, other: Segment) -> Point? {
  claim if result is some(place) { @passes_through(place) and other.passes_through(place) }

  (near, far) = (other.side_of(@from), other.side_of(@to))
  if near == far or near * far > 0 or @side_of(other.from) * @side_of(other.to) > 0 { return none }
  (part, whole) = (near.abs(), (near - far).abs())
  place = @from.toward(@to, part, whole)
  proof is_on_both(self, other, place)
  place
}

pub fn Segment.closest_to(self, place: Point) -> Point {
  claim @passes_through(result)

  (progress, length_squared) = (@progress_of(place), @progress_of(@to))
  proof passes_through_its_ends(self)
  if progress <= 0 { return @from }
  if progress >= length_squared { return @to }
  closest = @from.toward(@to, progress, length_squared)
  closest
}

// How far a place is from the segment's drawn edge, to within a unit. It's 0 on the kindling.
pub fn Segment.gap_to(self, place: Point) -> F64 {
  max(@closest_to(place).distance(place) - F64(@thickness) / 2.0, 0.0)
}

// The point of each segment that's closest to the other.
pub fn Segment.closest_points(self, other: Segment) -> (Point, Point) {
  claim @passes_through(result.0) and other.passes_through(result.1)

  if @crossing(other) is some(place) { return (place, place) }
  proof passes_through_its_ends(self)
  proof passes_through_its_ends(other)
  pairs = [
    (@from, other.closest_to(@from)),
    (@to, other.closest_to(@to)),
    (@closest_to(other.from), other.from),
    (@closest_to(other.to), other.to),
  ]
  pairs.min_by(((mine, theirs)) => mine.distance_squared(theirs)) else panic("there are four pairs")
}
