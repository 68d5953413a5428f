// Decides whether a group of spots can be made to catch at the same tick.
//
// The finale can't be later than when the first spot would catch if every line were at its
// thickest, and that latest finale is also the easiest to meet. Working back from it gives each
// joint a hold: a flame that passed sooner would reach a spot early, however thick the rest of its
// way was. The group can meet just if the quickest fire that obeys the holds reaches all in time.
import ./fire { Fire, is_fuel_for, is_spread, spread }
import ./network { Network }
import ./rivals { Rival, is_allowed }
import ./stroke { thickest, thinnest }
import ./trails { Trail, end_of, is_earliest, ticks_along }

part lemmas/schedule

// The least and the most fuel that each stretch may be given.
pub data Leeway { least: List<Int>, most: List<Int> }

pub spec fn Leeway.allows(self, fuel: [Int]) -> Bool {
  fuel.size == @least.size
    and fuel.size == @most.size
    and every i, amount in fuel { @least[i] <= amount <= @most[i] }
}

// It lets each stretch stay as it's drawn, and lets none be too thin or too thick.
pub spec fn Leeway.is_sound(self, network: Network) -> Bool {
  is_allowed(network, @least)
    and is_allowed(network, @most)
    and every i, it in network.stretches { @least[i] <= it.length * it.drawn_thickness <= @most[i] }
}

// With this much boldness, any line may be given any thickness.
pub const full_boldness = 100 * thickest / thinnest

// A boldness of 200 lets a line be halved or doubled, and one of 100 leaves it as it's drawn.
pub fn Leeway.new(network: Network, boldness: Int) -> Leeway {
  proved require boldness >= 100
  claim result.is_sound(network)
  claim if boldness == full_boldness {
    every i, it in network.stretches {
      result.least[i] == it.length * thinnest and result.most[i] == it.length * thickest
    }
  }

  Leeway {
    least: network.stretches.map(
      it => max(it.length * it.drawn_thickness * 100 / boldness, it.length * thinnest)
    ),
    most: network.stretches.map(
      it => min(it.length * it.drawn_thickness * boldness / 100, it.length * thickest)
    ),
  }
}

pub data Schedule { finale: Int, holds: List<Int>, quickest: Fire }

// The quickest fire obeys the holds, and the thickest lines would be enough to make any fire do so.
pub spec fn Schedule.is_sound(self, network: Network, leeway: Leeway, start: Int) -> Bool {
  is_spread(@quickest, network, leeway.least, [start], @holds)
    and @quickest.routes[start] is none
    and @holds.size == network.joints.size
    and @holds[start] == 0
    and leeway.most.size == network.stretches.size
    and every i, it in network.stretches {
      (@holds[it.from] - @holds[it.to]).abs() <= leeway.most[i]
    }
}

pub spec fn Schedule.has_in_time(self, spot: Int) -> Bool {
  0 <= spot < min(@holds.size, @quickest.arrivals.size)
    and @holds[spot] == @finale
    and @quickest.arrivals[spot] == @finale
}

pub fn schedule_for(network: Network, leeway: Leeway, start: Int, group: [Int]) -> Schedule? {
  require is_fuel_for(network, leeway.least) and is_fuel_for(network, leeway.most)
  require network.has_joint(start) and group.all(spot => network.has_joint(spot))

  claim if result is some(plan) {
    plan.is_sound(network, leeway, start) and every spot in group { plan.has_in_time(spot) }
  }

  // It only gives up on a group that no fuel within the leeway would bring together.
  claim if result is none and not group.is_empty() {
    every rival: Rival { not unites(rival, network, leeway, start, group) }
  }

  backward = spread(network, leeway.most, group, [])
  prove every rival: Rival {
    if unites(rival, network, leeway, start, group) { backward.arrivals[start] is not none }
  } by {
    a_rival_has_a_way_back(rival, network, leeway, start, group, backward)
  }

  finale = try backward.arrivals[start]
  holds = backward.arrivals.map(ticks_to_go => finale - (ticks_to_go else finale))
  quickest = spread(network, leeway.least, [start], holds)
  prove every rival: Rival {
    if unites(rival, network, leeway, start, group) {
      every spot in group { quickest.arrivals[spot] == finale }
    }
  } by {
    the_quickest_meets_too(rival, network, leeway, start, group, backward, finale, holds, quickest)
  }

  if group.any(spot => quickest.arrivals[spot] != finale) { return none }
  Schedule { finale, holds, quickest }
}

// The rival keeps within the leeway, and has all of the group catch at its finale.
pub spec fn unites(
  rival: Rival,
  network: Network,
  leeway: Leeway,
  start: Int,
  group: [Int],
) -> Bool {
  leeway.allows(rival.fuel)
    and not group.is_empty()
    and every spot in group { rival.is_in_time(network, start, spot) }
}
