// The kindling as fire sees it: straight stretches that meet at joints.
import ./point { Point }
import ./segment { Segment }
import ./stroke { Thickness }

// A stretch's length is in tenths of the floor's unit, so that short ones aren't rounded much.
pub const length_scale = 10

// `from` and `to` are positions among the network's joints. Fire can cross in either direction.
// A bridge wasn't drawn. It joins the middles of two lines whose edges touch.
pub data Stretch { from: Int, to: Int, length: Int, drawn_thickness: Thickness, is_bridge: Bool }
  where length > 0

pub fn Stretch.ends_at(self, joint: Int) -> Bool { @from == joint or @to == joint }

pub fn Stretch.other_end(self, joint: Int) -> Int {
  if joint == @from { @to } else { @from }
}

pub type Network {
  pub readonly joints: List<Point> = [],
  pub readonly stretches: List<Stretch> = [],
  // For each joint, the positions of the stretches that end there.
  pub readonly exits: List<List<Int>> = [],
  joints_by_place: Map<Point, Int> = Map(),
}
  claim @exits.size == @joints.size
  // A place has at most one joint, and is found by it.
  claim every place, joint in @joints_by_place {
    0 <= joint < @joints.size and @joints[joint] == place
  }
  claim every joint, place in @joints { @joints_by_place.get(place) == joint }
  claim every i, stretch in @stretches {
    0 <= stretch.from < @joints.size
      and 0 <= stretch.to < @joints.size
      and @exits[stretch.from].has(i)
      and @exits[stretch.to].has(i)
  }
  claim every stretch in @stretches {
    is_length(stretch.length, @joints[stretch.from], @joints[stretch.to])
  }
  claim every joint, exits in @exits {
    every i in exits { 0 <= i < @stretches.size and @stretches[i].ends_at(joint) }
  }

pub fn Network.new() -> Network { Network {} }

// The stretches that were drawn, and those that weren't, as they lie on the floor.
pub spec fn Network.lines(self) -> [Segment] {
  placed(@stretches.filter(it => not it.is_bridge), @joints)
}

pub spec fn Network.bridges(self) -> [Segment] {
  placed(@stretches.filter(it => it.is_bridge), @joints)
}

spec fn placed(stretches: [Stretch], joints: [Point]) -> [Segment] {
  stretches.map(it => Segment {
    from: place_of(joints, it.from),
    to: place_of(joints, it.to),
    thickness: it.drawn_thickness,
  })
}

spec fn place_of(joints: [Point], joint: Int) -> Point {
  joints.get(joint) else Point { x: 0, y: 0 }
}

proof fn stay_in_place(stretches: [Stretch], joints: [Point], more: [Point]) {
  require more.starts_with(joints)
  require every it in stretches { 0 <= it.from < joints.size and 0 <= it.to < joints.size }
  claim placed(stretches, more) == placed(stretches, joints)
}

pub fn Network.has_joint(self, joint: Int) -> Bool { 0 <= joint < @joints.size }

pub fn Network.joint_at(self, place: Point) -> Int? {
  claim if result is some(joint) { @has_joint(joint) and @joints[joint] == place }
  claim if result is none { not @joints.has(place) }

  @joints_by_place.get(place)
}

// Lays a straight stretch, which meets any others that end in the same places.
pub fn Network.lay(
  edit self,
  from_place: Point,
  to_place: Point,
  thickness: Thickness,
  is_bridge: Bool = false,
) {
  spec laid = if from_place == to_place {
    []
  } else {
    [Segment { from: from_place, to: to_place, thickness }]
  }

  claim @lines() == if is_bridge { old @lines() } else { old @lines() + laid }
  claim @bridges() == if is_bridge { old @bridges() + laid } else { old @bridges() }

  claim @joints.starts_with(old @joints)
  claim from_place == to_place or (@joints.has(from_place) and @joints.has(to_place))

  if from_place == to_place { return }
  from = @find_or_add_joint(from_place)
  to = @find_or_add_joint(to_place)
  proof stay_in_place(@stretches.filter(it => not it.is_bridge), old @joints, @joints)
  proof stay_in_place(@stretches.filter(it => it.is_bridge), old @joints, @joints)
  length = length_between(from_place, to_place)
  position = @stretches.size
  @stretches.push(Stretch { from, to, length, drawn_thickness: thickness, is_bridge })
  @exits[from].push(position)
  @exits[to].push(position)
}

fn length_between(from: Point, to: Point) -> Int {
  claim is_length(result, from, to)

  (from.distance(to) * F64(length_scale)).round().to_int_clamped(low: 1)
}

// Whether this is the distance between the places, to within a tenth of the floor's unit.
spec fn is_length(length: Int, from: Point, to: Point) -> Bool {
  opaque

  (F64(length) - 10.0 * F64(from.distance_squared(to)).sqrt()).abs() <= 1.0
}

fn Network.find_or_add_joint(edit self, place: Point) -> Int {
  if @joint_at(place) is some(joint) { return joint }
  @joints_by_place[place] = @joints.size
  @joints.push(place)
  @exits.push([])
  @joints.size - 1
}
