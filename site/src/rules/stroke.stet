// One line of kindling, as it was drawn.
import json { Json }
import ./point { Point, is_blend }

part lemmas/stroke

// No kindling is thinner or thicker than this, whether it was drawn so or tuned.
pub const thinnest = 2
pub const thickest = 16

// A stroke's points are at most this far apart, across and down.
pub const longest_step = 10

pub type Thickness = Int where thinnest <= it <= thickest

pub type Stroke { pub readonly thickness: Thickness, pub readonly points: List<Point> }
  claim @points.size > 0
  claim every i in 1..@points.size { is_step(@points[i - 1], @points[i]) }

pub Stroke is Json

// The weaver relies on this to look for contacts only nearby.
pub spec fn is_step(from: Point, to: Point) -> Bool {
  1 <= max((to.x - from.x).abs(), (to.y - from.y).abs()) <= longest_step
}

pub fn Stroke.new(thickness: Thickness, first: Point) -> Stroke {
  Stroke { thickness, points: [first] }
}

// Straight lines from each corner to the next.
pub fn Stroke.through(thickness: Thickness, corners: [Point]) -> Stroke {
  require corners.size > 0

  var stroke = Stroke(thickness, corners[0])
  for corner in corners[1..] { stroke.extend_to(corner) }
  stroke
}

pub fn Stroke.tip(self) -> Point { @points[@points.size - 1] }

// Goes on in a straight line, in even steps.
pub fn Stroke.extend_to(edit self, target: Point) {
  claim @tip() == target and @thickness == old @thickness
  claim @points.starts_with(old @points)
  claim if is_step(old @tip(), target) { @points == old @points + [target] }

  step_to(edit @points, target)
}

pub fn Stroke.extended_to(take self, target: Point) -> Stroke {
  var longer = self
  longer.extend_to(target)
  longer
}

// Adds the steps from the last of these points to the target. It's inline, since reading a link
// comes here for every point.
pub inline fn step_to(edit points: List<Point>, target: Point) {
  require points.size > 0
  claim points.last() == target and points.starts_with(old points)
  claim every i in (old points).size..points.size { is_step(points[i - 1], points[i]) }

  from = points[points.size - 1]
  steps = max((target.x - from.x).abs(), (target.y - from.y).abs()).ceil_div(longest_step)
  for step in 1..steps + 1 {
    next = from.toward(target, step, steps)
    proof steps_are_short(from, target, points[points.size - 1], next, step, steps)
    points.push(next)
  }
}

pub fn Stroke.reflected(self) -> Stroke {
  Stroke { thickness: @thickness, points: @points.map(point => point.reflected()) }
}

// The same line, drawn from its other end.
pub fn Stroke.reversed(self) -> Stroke {
  Stroke { thickness: @thickness, points: @points.reversed() }
}

pub fn Stroke.passes_within(self, radius: Int, place: Point) -> Bool {
  @points.any(point => point.is_within(radius, place))
}
