// What a press, a drag and a release do to the sketch.
import ./load { is_too_much, too_much_kindling }
import ./outcome { Outcome }
import ./point { Point }
import ./press { Tolerance, put_salamander, snap, toggle_spot }
import ./sketch { Sketch }
import ./stroke { Stroke }

pub type Gesture = drawing(Stroke) | erasing(Stroke) | placing_start(Point) | marking(Point)

// Shorter moves than this are the hand's tremor.
const least_move = 5

pub fn Gesture.moved_to(self, place: Point) -> Gesture {
  match self {
    :drawing(path) => :drawing(extended(path, place))
    :erasing(path) => :erasing(extended(path, place))
    :placing_start(_) => :placing_start(place)
    :marking(_) => :marking(place)
  }
}

fn extended(take path: Stroke, place: Point) -> Stroke {
  if not path.tip().is_within(least_move, place) { path.extend_to(place) }
  path
}

pub fn Gesture.let_go(self, place: Point, before: Sketch, tolerance: Tolerance) -> Outcome {
  // A line keeps all that was drawn, and ends where it's let go.
  claim if self is :drawing(path) and result is :changed(after) {
    after.strokes.last() is some(line)
      and line.tip() == place
      and line.points.starts_with(path.points)
      and line.thickness == path.thickness
  }

  // Just those presses that stay within 5 units are too short to draw.
  claim if self is :drawing(path) {
    (result == :refused("Drag to draw a line."))
      == (path.points.size == 1 and path.points[0].is_within(5, place))
  }

  match self {
    :drawing(path) => Gesture.drawing(ended(path, place)).finish(before, tolerance)
    else => @finish(before, tolerance)
  }
}

// Once a line has begun, its last move counts, however short it is.
fn ended(take path: Stroke, place: Point) -> Stroke {
  if path.points.size < 2 { return extended(path, place) }
  path.extend_to(place)
  path
}

fn Gesture.finish(self, before: Sketch, tolerance: Tolerance) -> Outcome {
  claim if before.is_tidy() and result is :changed(after) { after.is_tidy() }

  // Only drawing and erasing change the lines, and drawing only adds one.
  claim if self is :placing_start(_) | :marking(_) and result is :changed(after) {
    after.strokes == before.strokes
  }

  claim if self is :drawing(path) and path.points.size >= 2 {
    match result {
      :changed(after) => after == Sketch { ..before, strokes: before.strokes + [path] }
      :refused(_) => is_too_much(before.strokes + [path])
    }
  }

  // Drawing never takes a floor past the limit, and one that's past it can still be erased.
  claim if self is :drawing(_) and result is :changed(after) { not is_too_much(after.strokes) }
  claim if self is :erasing(_) { result is :changed(_) }

  // A press takes at most one spot, and only one that it's near. That spot is on the line that's
  // pressed, unless the press is inside its ring.
  claim if self is :marking(place) and result is :changed(after) {
    every lost in before.spots {
      after.spots.has(lost)
        or (after.spots == before.spots.filter(it => it != lost)
          and lost.is_within(tolerance.reach, place)
          and (lost.distance(place) <= tolerance.ring
            or snap(before, place, tolerance.reach) is some(pressed)
              and before.strokes.any(line => line.points.has(pressed) and line.points.has(lost))))
    }
  }

  match self {
    :drawing(path) if path.points.size < 2 => :refused("Drag to draw a line.")
    :drawing(path) if is_too_much(before.strokes + [path]) => :refused(too_much_kindling)
    :drawing(path) => :changed(Sketch { ..before, strokes: before.strokes + [path] })
    :erasing(path) => :changed(erase(before, path, eraser_radius(tolerance.reach)))
    :placing_start(place) => put_salamander(before, place, tolerance.reach)
    :marking(place) => toggle_spot(before, place, tolerance)
  }
}

pub fn eraser_radius(reach: Int) -> Int { reach / 2 }

fn erase(before: Sketch, path: Stroke, radius: Int) -> Sketch {
  var touched = Set<Int>()
  for position, line in before.strokes {
    if path.points.any(place => line.passes_within(radius, place)) { touched.add(position) }
  }

  before.without_strokes(touched)
}
