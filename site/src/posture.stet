// The salamander's shape, and which way it lies. Its nose is at (0, 0), and it faces right until
// it's turned.
import math { tau }
import ./rules/point { Point, floor_height, floor_width }
import ./rules/segment { Segment, segments_of }
import ./rules/sketch { Sketch }
import ./rules/stroke { thickest }
import ./vector { Vector }

// How wide it is on each side of its spine, from nose to tail.
pub const girths: List<F64> = [
  6.0, 10.0, 11.5, 10.0, 7.5, 8.0, 9.5, 10.5, 11.0, 11.0, 10.5, 9.5, 8.5, 7.0, 6.0, 5.2, 4.5, 3.9,
  3.3, 2.8, 2.3, 1.8, 1.3, 0.9,
]

pub fn spine_at(wriggle: F64) -> List<Vector> {
  var spine = List<Vector>(), place = Vector { x: -11.0, y: 0.0 }
  for i in 0..girths.size {
    spine.push(place)
    along = F64(i) / F64(girths.size)
    place = place - Vector.at_angle((along * 7.0 - wriggle).sin() * along * 1.3) * 5.5
  }

  spine
}

// A straight piece of its body, with round ends.
pub data Limb { from: Vector, to: Vector, width: F64 }

pub fn limbs_at(wriggle: F64) -> List<Limb> {
  spine = spine_at(wriggle)
  var limbs = List<Limb>()
  for side in [-1.0, 1.0] {
    limbs.append(leg(spine[6], side, 9.0 + 4.0 * side * wriggle.sin()))
    limbs.append(leg(spine[12], side, -3.0 - 4.0 * side * wriggle.sin()))
  }

  for i in 1..spine.size {
    limbs.push(Limb { from: spine[i - 1], to: spine[i], width: girths[i] * 2.0 })
  }

  limbs
}

fn leg(hip: Vector, side: F64, stride: F64) -> List<Limb> {
  knee = hip + Vector { x: -stride * 0.4, y: 16.0 * side }
  foot = hip + Vector { x: stride, y: 22.0 * side }
  toes = [0.1, 0.9, 1.7].map(angle => Limb {
    from: foot,
    to: foot + Vector.at_angle(angle * side) * 6.5,
    width: 2.4,
  })

  [Limb { from: hip, to: knee, width: 5.0 }, Limb { from: knee, to: foot, width: 5.0 }] + toes
}

// The angle by which it's turned about its nose. How it lies at rest comes first, and then whether
// it has room to wriggle. That goes by the thickest lines, so that tuning doesn't turn it.
pub fn heading_on(sketch: Sketch) -> F64 {
  nose = sketch.start else return 0.0
  near = segments_of(sketch.strokes).filter(it => it.from.is_within(search_radius, nose))
  drawn = grid_of(near)
  thickened = grid_of(near.map(it => Segment { ..it, thickness: thickest }))
  at_rest = patches_at(0.0).filter(patch => not patch.is_head())
  wriggling = List.filled_by(8, i => F64(i) * tau / 8.0).flat_map(patches_at)
  best_at_rest = least_troubled(headings, heading => trouble(at_rest, nose, heading, drawn))
  least_troubled(best_at_rest, heading => trouble(wriggling, nose, heading, thickened))[0]
}

// No segment that begins farther than this from its nose can touch it.
const search_radius = 170

// Every five degrees, with the smaller turns first.
const headings = List.filled_by(72, i => F64((i + 1) / 2 * (1 - i % 2 * 2)) * tau / 72.0)

// A round piece of its body. Its radius has a unit to spare, since places are rounded.
data Patch { center: Vector, radius: F64 }

fn patches_at(wriggle: F64) -> List<Patch> {
  limbs_at(wriggle).flat_map(limb => {
    way = limb.to - limb.from
    steps = (way.x.hypot(way.y) / 6.0).ceil().to_int_clamped(1, 10)
    List.filled_by(steps + 1, step => Patch {
      center: limb.from + way * (F64(step) / F64(steps)),
      radius: limb.width / 2.0 + 1.0,
    })
  })
}

// Its head has to meet a line, even one that's on a wall. So it may lie on kindling, and it's only
// kept on the floor if the rest can lie as well that way.
fn Patch.is_head(self) -> Bool { @center.x > -20.0 }

// How many patches are off the floor, and how many of the rest are on kindling.
fn trouble(patches: [Patch], nose: Point, heading: F64, kindling: Grid) -> (Int, Int) {
  (ahead, aside) = (Vector.at_angle(heading), Vector.at_angle(heading + tau / 4.0))
  var off_floor = 0, on_kindling = 0
  for patch in patches {
    center = Vector.of(nose) + ahead * patch.center.x + aside * patch.center.y
    if gap_to_walls(center) < patch.radius {
      off_floor += 1
    } else if not patch.is_head() and is_on(kindling, center, patch.radius) {
      on_kindling += 1
    }
  }

  (off_floor, on_kindling)
}

fn gap_to_walls(place: Vector) -> F64 {
  min(min(place.x, F64(floor_width) - place.x), min(place.y, F64(floor_height) - place.y))
}

// For each cell of the floor, the segments that could touch a patch whose center is in it.
type Grid = Map<Int, List<Segment>>

const cell_size = 12
const largest_radius = 13

fn cell_at(column: Int, row: Int) -> Int { row * floor_width + column }

fn grid_of(kindling: [Segment]) -> Grid {
  var grid = Map<Int, List<Segment>>()
  for segment in kindling {
    Segment { from, to, thickness } = segment
    margin = largest_radius + thickness / 2 + 1
    for row in (min(from.y, to.y) - margin) / cell_size..=(max(from.y, to.y) + margin) / cell_size {
      for column in (min(from.x, to.x) - margin) / cell_size
          ..=(max(from.x, to.x) + margin) / cell_size {
        grid.get_or_insert(cell_at(column, row), []).push(segment)
      }
    }
  }

  grid
}

fn is_on(kindling: Grid, center: Vector, radius: F64) -> Bool {
  place = Point.nearest(center.x, center.y)
  close = kindling.get(cell_at(place.x / cell_size, place.y / cell_size)) else return false
  close.any(segment => segment.gap_to(place) < radius)
}

// Those that tie for the least trouble, in the same order.
fn least_troubled(choices: [F64], trouble_at: fn(F64) -> (Int, Int)) -> List<F64> {
  rated = choices.map(choice => (choice, trouble_at(choice)))
  least = rated.map(it => it.1).min()
  rated.filter(it => it.1 == least).map(it => it.0)
}
