// Decides whether a group of spots can be made to catch at the same tick.
//
// The finale can't be later than when the first spot would catch if every line were at its
// thickest, and that latest finale is also the easiest to meet. Working back from it gives each
// joint a hold: a flame that passed sooner would reach a spot early, however thick the rest of its
// way was. The group can meet just if the quickest fire that obeys the holds reaches all in time.
import ./fire { Fire, is_fuel_for, spread }
import ./network { Network }
import ./stroke { thickest, thinnest }

// The least and the most fuel that each stretch may be given.
pub data Leeway { least: List<Int>, most: List<Int> }

// With this much boldness, any line may be given any thickness.
pub const full_boldness = 100 * thickest / thinnest

// A boldness of 200 lets a line be halved or doubled, and one of 100 leaves it as it's drawn.
pub fn Leeway.new(network: Network, boldness: Int) -> Leeway {
  Leeway {
    least: network.stretches.map(
      it => max(it.length * it.drawn_thickness * 100 / boldness, it.length * thinnest)
    ),
    most: network.stretches.map(
      it => min(it.length * it.drawn_thickness * boldness / 100, it.length * thickest)
    ),
  }
}

pub data Schedule { finale: Int, holds: List<Int>, quickest: Fire }

pub fn schedule_for(network: Network, leeway: Leeway, start: Int, group: [Int]) -> Schedule? {
  require is_fuel_for(network, leeway.least) and is_fuel_for(network, leeway.most)
  require network.has_joint(start) and group.all(spot => network.has_joint(spot))

  backward = spread(network, leeway.most, group, [])
  finale = try backward.arrivals[start]
  holds = backward.arrivals.map(ticks_to_go => finale - (ticks_to_go else finale))
  quickest = spread(network, leeway.least, [start], holds)
  if group.any(spot => quickest.arrivals[spot] != finale) { return none }
  Schedule { finale, holds, quickest }
}
