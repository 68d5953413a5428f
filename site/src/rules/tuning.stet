// Chooses each stretch's thickness, so that as many spots as possible catch at the same tick.
import ./fire { Fire, fuel_as_drawn, ignite, is_fuel_for, spread }
import ./network { Network }
import ./rivals { Rival }
import ./schedule { Leeway, Schedule, full_boldness, schedule_for }

// `finale` is the tick at which the spots meet, unless the fire reaches none of them.
pub data Tuning { fuel: List<Int>, finale: Int? }

pub fn tune(network: Network, start: Int, spots: [Int]) -> Tuning {
  require network.has_joint(start)

  drawn = fuel_as_drawn(network)
  arrivals = ignite(network, drawn, start).arrivals

  // Of two groups of the same size, the one with the later spots makes the better finale.
  candidates =
    spots.filter(spot => arrivals[spot] is not none).sorted_by(spot => -(arrivals[spot] else 0))
  if candidates.is_empty() { return Tuning { fuel: drawn, finale: none } }

  group = largest_group(network, Leeway(network, full_boldness), start, [], candidates, 0)
  leeway = gentlest_leeway(network, start, group)
  plan = schedule_for(network, leeway, start, group) else panic("this group was found to meet")
  thinned = thin_late_approaches(network, leeway, plan, group)
  Tuning { fuel: thicken_early_approaches(network, thinned, start, plan), finale: plan.finale }
}

// The largest group that can meet, made of all of `chosen` and some of `rest`. It's empty unless
// it has more than `to_beat` spots. A group that can't meet isn't helped by adding to it.
fn largest_group(
  network: Network,
  leeway: Leeway,
  start: Int,
  chosen: [Int],
  rest: [Int],
  to_beat: Int,
) -> List<Int> {
  // No rival that has `chosen` in time gets a larger group.
  claim every rival: Rival {
    if leeway.allows(rival.fuel)
        and every spot in chosen { rival.is_in_time(network, start, spot) } {
      chosen.size + rival.count_in_time(network, start, rest) <= max(to_beat, result.size)
    }
  }

  claim result.is_empty() or result.size > to_beat

  if chosen.size + rest.size <= to_beat { return [] }
  next = rest.first() else return copy chosen
  var best = List<Int>()
  larger = chosen + [next]
  if schedule_for(network, leeway, start, larger) is not none {
    best = largest_group(network, leeway, start, larger, rest[1..], to_beat)
  }

  without = largest_group(network, leeway, start, chosen, rest[1..], max(to_beat, best.size))
  if without.is_empty() { best } else { without }
}

// The picture should look as much like the drawing as it can.
fn gentlest_leeway(network: Network, start: Int, group: [Int]) -> Leeway {
  var too_timid = 99, enough = full_boldness
  while enough - too_timid > 1 {
    boldness = (too_timid + enough) / 2
    if schedule_for(network, Leeway(network, boldness), start, group) is none {
      too_timid = boldness
    } else {
      enough = boldness
    }
  }

  Leeway(network, enough)
}

// Thins the way to each spot evenly, by just enough for the flame to be there in time.
fn thin_late_approaches(
  network: Network,
  leeway: Leeway,
  plan: Schedule,
  group: [Int],
) -> List<Int> {
  drawn = fuel_as_drawn(network)
  var fuel = drawn
  for spot in group {
    legs = legs_back_from(network, plan.quickest, spot)

    // The flame may wait out a hold at any joint, so the share of the spare fuel that can be kept
    // is the least that any of them allows.
    var least = 0, spare = 0, share = whole_share
    for leg in legs {
      least += leeway.least[leg.stretch]
      spare += drawn[leg.stretch] - leeway.least[leg.stretch]
      slack = plan.finale - max(plan.holds[leg.from], 0) - least
      if spare > 0 { share = min(share, slack * whole_share / spare) }
    }

    for leg in legs {
      floor = leeway.least[leg.stretch]
      kept = (drawn[leg.stretch] - floor) * share / whole_share
      fuel[leg.stretch] = min(fuel[leg.stretch], floor + kept)
    }
  }

  fuel
}

const whole_share = 10_000

data Leg { from: Int, stretch: Int }

fn legs_back_from(network: Network, fire: Fire, spot: Int) -> List<Leg> {
  var legs = List<Leg>(), joint = spot
  while fire.routes[joint] is some(stretch) {
    joint = network.stretches[stretch].other_end(joint)
    legs.push(Leg { from: joint, stretch })
  }

  legs
}

// Real flames don't wait, so wherever one would be held, its stretch gets that much more fuel.
fn thicken_early_approaches(
  network: Network,
  take fuel: List<Int>,
  start: Int,
  plan: Schedule,
) -> List<Int> {
  require is_fuel_for(network, fuel) and network.has_joint(start)

  arrivals = spread(network, fuel, [start], plan.holds).arrivals
  for i, stretch in network.stretches {
    (some(from), some(to)) = (arrivals[stretch.from], arrivals[stretch.to]) else continue
    fuel[i] = max(fuel[i], (to - from).abs())
  }

  fuel
}
