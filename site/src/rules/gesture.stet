// What a press, a drag and a release do to the sketch.
import ./load { is_too_much, too_much_kindling }
import ./outcome { Outcome }
import ./point { Point }
import ./press { Tolerance, put_salamander, snap, toggle_spot }
import ./sketch { Sketch }
import ./stroke { Stroke, step_to }

pub type Gesture =
  | drawing(path: Stroke)
  | erasing(trail: List<Point>)
  | placing_start(Point)
  | marking(Point)

// A move of no more than this is the hand's tremor.
const longest_tremor = 5

fn is_tremor(from: Point, to: Point) -> Bool { from.is_within(longest_tremor, to) }

pub fn Gesture.moved_to(self, place: Point) -> Gesture {
  match self {
    :drawing(path) if is_tremor(path.tip(), place) => self
    :drawing(path) => :drawing(path.extended_to(place))
    :erasing(trail) => :erasing(swept_to(trail, place))
    :placing_start(_) => :placing_start(place)
    :marking(_) => :marking(place)
  }
}

fn swept_to(take trail: List<Point>, place: Point) -> List<Point> {
  if not is_tremor(trail[trail.size - 1], place) { step_to(edit trail, place) }
  trail
}

// Only a line goes on to `end`. The other gestures do just what they showed while they were held.
pub fn Gesture.let_go(self, end: Point, before: Sketch, tolerance: Tolerance) -> Outcome {
  claim if before.is_tidy() and result is :changed(after) { after.is_tidy() }

  // A line keeps all that was drawn, and ends where it's let go.
  claim if self is :drawing(path) and result is :changed(after) {
    after.strokes.last() is some(line)
      and line.tip() == end
      and line.points.starts_with(path.points)
      and line.thickness == path.thickness
  }

  // Just those presses that stay within 5 units are too short to draw.
  claim if self is :drawing(path) {
    (result == :refused("Drag to draw a line."))
      == (path.points.size == 1 and path.points[0].is_within(5, end))
  }

  // Any other adds its line and changes nothing else, unless that would be too much kindling.
  claim if self is :drawing(path) and result != :refused("Drag to draw a line.") {
    strokes = before.strokes + [path.extended_to(end)]
    match result {
      :changed(after) => after == Sketch { ..before, strokes }
      :refused(_) => is_too_much(strokes)
    }
  }

  // Drawing never takes a floor past the limit, and one that's past it can still be erased.
  claim if self is :drawing(_) and result is :changed(after) { not is_too_much(after.strokes) }
  claim if self is :erasing(_) { result is :changed(_) }

  // Only drawing and erasing change the lines.
  claim if self is :placing_start(_) | :marking(_) and result is :changed(after) {
    after.strokes == before.strokes
  }

  // A press takes at most one spot, and only one that it's near. That spot is on the line that's
  // pressed, unless the press is inside its ring.
  claim if self is :marking(place) and result is :changed(after) {
    every lost in before.spots {
      after.spots.has(lost)
        or (after.spots == before.spots.filter(it => it != lost)
          and lost.is_within(tolerance.reach, place)
          and (lost.distance(place) <= tolerance.ring
            or snap(before, place, tolerance.reach) is some(pressed)
              and before.strokes.any(line => line.points.has(pressed) and line.points.has(lost))))
    }
  }

  match self {
    :drawing(path) => add_line(before, path, end)
    :erasing(trail) => :changed(erase(before, trail, eraser_radius(tolerance.reach)))
    :placing_start(place) => put_salamander(before, place, tolerance.reach)
    :marking(place) => toggle_spot(before, place, tolerance)
  }
}

// Once a line has begun, its last move counts, however short it is.
fn add_line(before: Sketch, path: Stroke, end: Point) -> Outcome {
  if path.points.size == 1 and is_tremor(path.tip(), end) {
    return :refused("Drag to draw a line.")
  }

  strokes = before.strokes + [path.extended_to(end)]
  if is_too_much(strokes) { return :refused(too_much_kindling) }
  :changed(Sketch { ..before, strokes })
}

pub fn eraser_radius(reach: Int) -> Int { reach / 2 }

fn erase(before: Sketch, trail: [Point], radius: Int) -> Sketch {
  var touched = Set<Int>()
  for position, line in before.strokes {
    if trail.any(place => line.passes_within(radius, place)) { touched.add(position) }
  }

  before.without_strokes(touched)
}
