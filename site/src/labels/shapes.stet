// The geometry of labels, rings and pointers, in the labels' own pixels.
import ../vector { Vector }

// All that's within `radius` of a level line, which runs for `half` to each side of the center.
pub data Pill { center: Vector, half: F64, radius: F64 }

// It's negative if they overlap.
pub fn Pill.gap_to(self, other: Pill) -> F64 {
  across = max(apart(@center.x, other.center.x) - (@half + other.half), 0.0)
  down = apart(@center.y, other.center.y)
  (across * across + down * down).sqrt() - (@radius + other.radius)
}

// Unlike `abs`, this lets the prover see that the order makes no difference.
fn apart(a: F64, b: F64) -> F64 { max(a - b, b - a) }

pub fn Pill.gap_to_walls(self, floor: Vector) -> F64 {
  min(min(@center.x, floor.x - @center.x) - @half, min(@center.y, floor.y - @center.y)) - @radius
}

pub data Pointer { from: Vector, to: Vector }

// A pointer meets whatever is this close to it.
const pointer_margin = 1.5

// It comes closest either beside an end of the pill, or as near as it gets to the pill's level.
pub fn Pointer.meets(self, pill: Pill) -> Bool {
  (way, offset) = (@to - @from, pill.center - @from)
  square = way.x * way.x + way.y * way.y
  shares = [
    ((offset.x - pill.half) * way.x + offset.y * way.y) / square,
    ((offset.x + pill.half) * way.x + offset.y * way.y) / square,
    if way.y == 0.0 { 0.0 } else { offset.y / way.y },
  ]
  shares.any(share => {
    center = @from + way * share.clamp(0.0, 1.0)
    pill.gap_to(Pill { center, half: 0.0, radius: pointer_margin }) < 0.0
  })
}

// Whether the other's two ends are on different sides of this one.
pub fn Pointer.parts(self, other: Pointer) -> Bool {
  @side_of(other.from) * @side_of(other.to) < 0.0
}

fn Pointer.side_of(self, place: Vector) -> F64 {
  (@to.x - @from.x) * (place.y - @from.y) - (@to.y - @from.y) * (place.x - @from.x)
}
