// Chooses each stretch's thickness, so that as many spots as possible catch at the same tick.
import ./fire { Fire, fuel_as_drawn, ignite, is_fuel_for, is_spread, spread }
import ./network { Network, Stretch }
import ./rivals { Rival, is_allowed }
import ./schedule { Leeway, Schedule, full_boldness, schedule_for }
import ./trails { every_arrival_is_the_earliest, is_earliest }

part lemmas/tuning

// `finale` is the tick at which the spots meet, unless the fire reaches none of them.
pub data Tuning { fuel: List<Int>, finale: Int? }

pub spec fn Tuning.count_in_time(self, network: Network, start: Int, spots: [Int]) -> Int {
  finale = @finale else return 0
  Rival { fuel: @fuel, finale }.count_in_time(network, start, spots)
}

pub fn tune(network: Network, start: Int, spots: [Int]) -> Tuning {
  require network.has_joint(start)
  claim is_allowed(network, result.fuel)

  // No other thicknesses bring more spots into time, whenever their finale is.
  claim every rival: Rival {
    if is_allowed(network, rival.fuel) {
      rival.count_in_time(network, start, spots) <= result.count_in_time(network, start, spots)
    }
  }

  claim result.finale is none or result.count_in_time(network, start, spots) > 0

  drawn = fuel_as_drawn(network)
  drawn_fire = ignite(network, drawn, start)
  proof every_arrival_is_the_earliest(drawn_fire, network, drawn, start)
  arrivals = drawn_fire.arrivals

  // Of two groups of the same size, the one with the later spots makes the better finale.
  candidates =
    spots.filter(spot => arrivals[spot] is not none).sorted_by(spot => -(arrivals[spot] else 0))
  prove every rival: Rival {
    rival.count_in_time(network, start, spots) == rival.count_in_time(network, start, candidates)
  } by {
    only_lit_spots_count(rival, network, drawn, start, arrivals, spots)
    prove is_permutation(candidates, spots.filter(spot => arrivals[spot] is not none))
  }

  if candidates.is_empty() { return Tuning { fuel: drawn, finale: none } }

  group = largest_group(network, Leeway(network, full_boldness), start, [], candidates, 0)
  leeway = gentlest_leeway(network, start, group)
  plan = schedule_for(network, leeway, start, group) else panic("this group was found to meet")
  thinned = thin_late_approaches(network, leeway, plan, group, proof_only(start))
  fuel = thicken_early_approaches(network, thinned, start, plan)
  spec own = Rival { fuel, finale: plan.finale }
  prove every spot in group { own.is_in_time(network, start, spot) }
  prove own.count_in_time(network, start, group) == group.size
  prove group.size <= own.count_in_time(network, start, spots)
  prove every rival: Rival {
    if is_allowed(network, rival.fuel) {
      rival.count_in_time(network, start, candidates) <= group.size
    }
  }

  // The drawing itself is a rival, with at least one spot in time.
  spec as_drawn = Rival { fuel: drawn, finale: arrivals[candidates[0]] else 0 }
  prove as_drawn.is_in_time(network, start, candidates[0])
  prove as_drawn.count_in_time(network, start, candidates) > 0
  Tuning { fuel, finale: plan.finale }
}

// The largest group that can meet, made of all of `chosen` and some of `rest`. It's empty unless
// it has more than `to_beat` spots. A group that can't meet isn't helped by adding to it.
fn largest_group(
  network: Network,
  leeway: Leeway,
  start: Int,
  chosen: [Int],
  rest: [Int],
  to_beat: Int,
) -> List<Int> {
  // No rival that has `chosen` in time gets a larger group.
  claim every rival: Rival {
    if leeway.allows(rival.fuel)
        and every spot in chosen { rival.is_in_time(network, start, spot) } {
      chosen.size + rival.count_in_time(network, start, rest) <= max(to_beat, result.size)
    }
  }

  claim result.is_empty() or result.size > to_beat

  // It counts no spot that it wasn't given.
  claim every rival: Rival {
    rival.count_in_time(network, start, result)
      <= rival.count_in_time(network, start, chosen) + rival.count_in_time(network, start, rest)
  }

  if chosen.size + rest.size <= to_beat { return [] }
  next = rest.first() else return copy chosen
  var best = List<Int>()
  larger = chosen + [next]
  if schedule_for(network, leeway, start, larger) is not none {
    best = largest_group(network, leeway, start, larger, rest[1..], to_beat)
  }

  without = largest_group(network, leeway, start, chosen, rest[1..], max(to_beat, best.size))
  if without.is_empty() { best } else { without }
}

// The picture should look as much like the drawing as it can.
fn gentlest_leeway(network: Network, start: Int, group: [Int]) -> Leeway {
  claim result.is_sound(network)

  var too_timid = 99, enough = full_boldness
  while enough - too_timid > 1 {
    boldness = (too_timid + enough) / 2
    if schedule_for(network, Leeway(network, boldness), start, group) is none {
      too_timid = boldness
    } else {
      enough = boldness
    }
  }

  Leeway(network, enough)
}

// Thins the way to each spot evenly, by just enough for the flame to be there in time.
fn thin_late_approaches(
  network: Network,
  leeway: Leeway,
  plan: Schedule,
  group: [Int],
  start: ProofOnly<Int>,
) -> List<Int> {
  proved require leeway.is_sound(network) and plan.is_sound(network, leeway, start)
  proved require every spot in group { plan.has_in_time(spot) }
  claim leeway.allows(result)
  claim every spot in group { has_a_quick_way(network, result, plan, start, spot) }

  drawn = fuel_as_drawn(network)
  var fuel = drawn
  for done, spot in group {
    legs = legs_back_from(network, leeway, plan, start, spot)
    share = share_to_keep(legs, leeway.least, drawn, plan)
    spec before = fuel
    keep_share(edit fuel, legs, leeway.least, drawn, share)
    proof the_way_is_quick(network, legs, leeway.least, drawn, fuel, share, plan, start, spot)
    prove every earlier in group[..done] {
      has_a_quick_way(network, fuel, plan, start, earlier)
    } by {
      thinning_keeps_a_way_quick(network, before, fuel, plan, start, earlier)
    }
  }

  fuel
}

const whole_share = 10_000

// The flame may wait out a hold at any joint, so the share of the spare fuel that can be kept is
// the least that any of them allows.
fn share_to_keep(legs: [Leg], floors: [Int], drawn: [Int], plan: Schedule) -> Int {
  proved require is_quick(legs, floors, plan)
  proved require floors.size == drawn.size and every i, floor in floors { floor <= drawn[i] }
  claim result >= 0
  claim every k in 0..legs.size { can_keep(result, legs, k, floors, drawn, plan) }

  var least = 0, spare = 0, share = whole_share
  for done, leg in legs {
    least += floors[leg.stretch]
    spare += drawn[leg.stretch] - floors[leg.stretch]
    slack = plan.finale - max(plan.holds[leg.from], 0) - least
    prove least == fuel_on(legs[..done + 1], floors)
      and least + spare == fuel_on(legs[..done + 1], drawn)
    prove slack >= 0
    if spare > 0 { share = min(share, slack * whole_share / spare) }
  }

  share
}

fn keep_share(edit fuel: List<Int>, legs: [Leg], floors: [Int], drawn: [Int], share: Int) {
  proved require share >= 0 and floors.size == fuel.size and drawn.size == fuel.size
  proved require every i, floor in floors { floor <= fuel[i] and floor <= drawn[i] }
  claim fuel.size == floors.size and every i, floor in floors { floor <= fuel[i] <= (old fuel)[i] }
  claim every leg in legs { is_kept(share, leg.stretch, floors, drawn, fuel) }

  for leg in legs {
    floor = floors[leg.stretch]
    kept = (drawn[leg.stretch] - floor) * share / whole_share
    fuel[leg.stretch] = min(fuel[leg.stretch], floor + kept)
  }
}

data Leg { from: Int, stretch: Int }

// The way by which the quickest fire came.
fn legs_back_from(
  network: Network,
  leeway: Leeway,
  plan: Schedule,
  start: ProofOnly<Int>,
  spot: Int,
) -> List<Leg> {
  proved require plan.is_sound(network, leeway, start) and plan.has_in_time(spot)
  claim leads_back(network, result, spot, start) and is_quick(result, leeway.least, plan)

  var legs = List<Leg>(), joint = spot
  while plan.quickest.routes[joint] is some(stretch) {
    invariant network.has_joint(joint) and leads_back(network, legs, spot, joint)
    invariant is_quick(legs, leeway.least, plan)
    invariant plan.quickest.arrivals[joint] is some(tick)
      and tick + fuel_on(legs, leeway.least) <= plan.finale

    spec before = legs
    joint = network.stretches[stretch].other_end(joint)
    legs.push(Leg { from: joint, stretch })
    prove every k in 0..=before.size { legs[..k] == before[..k] }
    prove legs[..legs.size] == legs
  }

  legs
}

// Real flames don't wait, so wherever one would be held, its stretch gets that much more fuel.
fn thicken_early_approaches(
  network: Network,
  take fuel: List<Int>,
  start: Int,
  plan: Schedule,
) -> List<Int> {
  require is_fuel_for(network, fuel) and network.has_joint(start)
  proved require plan.holds.size == network.joints.size and plan.holds[start] == 0
  claim result.size == network.stretches.size
  claim every i, it in network.stretches {
    (old fuel)[i]
      <= result[i]
      <= max((old fuel)[i], (plan.holds[it.from] - plan.holds[it.to]).abs())
  }

  claim every spot in 0..network.joints.size {
    if plan.holds[spot] == plan.finale and has_a_quick_way(network, old fuel, plan, start, spot) {
      is_earliest(network, result, start, spot, some(plan.finale))
    }
  }

  held = spread(network, fuel, [start], plan.holds)
  for i, stretch in network.stretches {
    // Each stretch so far has fuel enough to cover the wait between its ends.
    invariant every other, it in network.stretches[..i] {
      fuel.get(other) == max((old fuel)[other], wait_across(it, held))
    }

    (some(from), some(to)) = (held.arrivals[stretch.from], held.arrivals[stretch.to]) else continue
    fuel[i] = max(fuel[i], (to - from).abs())
  }

  proof fuel_stands_in_for_holds(network, old fuel, fuel, start, plan.holds, held)
  proof every_arrival_is_the_earliest(held, network, fuel, start)
  prove every spot in 0..network.joints.size {
    if plan.holds[spot] == plan.finale and has_a_quick_way(network, old fuel, plan, start, spot) {
      held.arrivals[spot] == plan.finale
    }
  } by {
    a_quick_way_is_in_time(network, old fuel, start, plan, held, spot)
  }

  fuel
}
