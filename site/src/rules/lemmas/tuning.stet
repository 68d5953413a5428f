// Why the tuned lines do bring the group's flames in at the finale.
part of tuning

spec fn fuel_on(legs: [Leg], fuel: [Int]) -> Int { legs.sum(leg => fuel.get(leg.stretch) else 0) }

// Where the first `count` legs back from the spot lead to.
spec fn joint_after(legs: [Leg], spot: Int, count: Int) -> Int {
  if 0 < count <= legs.size { legs[count - 1].from } else { spot }
}

spec fn leads_back(network: Network, legs: [Leg], spot: Int, joint: Int) -> Bool {
  joint_after(legs, spot, legs.size) == joint and every k, leg in legs {
    network.has_joint(leg.from)
      and network.exits[leg.from].has(leg.stretch)
      and network.stretches[leg.stretch].other_end(leg.from) == joint_after(legs, spot, k)
  }
}

// How long a flame has for the rest of its way, if it's held at this leg's start.
spec fn time_left(leg: Leg, plan: Schedule) -> Int {
  plan.finale - max(plan.holds.get(leg.from) else 0, 0)
}

// Wherever on this way a flame is held, it can still be at the end by the finale.
spec fn is_quick(legs: [Leg], fuel: [Int], plan: Schedule) -> Bool {
  every k, leg in legs { fuel_on(legs[..k + 1], fuel) <= time_left(leg, plan) }
}

spec data Way { legs: [Leg] }

spec fn has_a_quick_way(
  network: Network,
  fuel: [Int],
  plan: Schedule,
  start: Int,
  spot: Int,
) -> Bool {
  opaque

  any way: Way {
    leads_back(network, way.legs, spot, start) and is_quick(way.legs, fuel, plan)
  }
}

// A flame that's held at leg `k` is in time, if the way keeps this share of its spare fuel.
spec fn can_keep(
  share: Int,
  legs: [Leg],
  k: Int,
  floors: [Int],
  drawn: [Int],
  plan: Schedule,
) -> Bool {
  leg = legs.get(k) else return false
  (least, whole) = (fuel_on(legs[..k + 1], floors), fuel_on(legs[..k + 1], drawn))
  least <= whole and (whole - least) * share <= (time_left(leg, plan) - least) * whole_share
}

spec fn is_kept(share: Int, stretch: Int, floors: [Int], drawn: [Int], fuel: [Int]) -> Bool {
  floor = floors.get(stretch) else 0
  ((fuel.get(stretch) else 0) - floor) * whole_share
    <= ((drawn.get(stretch) else 0) - floor) * share
}

proof fn shares_add_up(legs: [Leg], floors: [Int], drawn: [Int], fuel: [Int], share: Int) {
  require every leg in legs { is_kept(share, leg.stretch, floors, drawn, fuel) }
  claim (fuel_on(legs, fuel) - fuel_on(legs, floors)) * whole_share
    <= (fuel_on(legs, drawn) - fuel_on(legs, floors)) * share

  if legs.size > 0 {
    shares_add_up(legs[..legs.size - 1], floors, drawn, fuel, share)
  }
}

proof fn the_way_is_quick(
  network: Network,
  legs: [Leg],
  floors: [Int],
  drawn: [Int],
  fuel: [Int],
  share: Int,
  plan: Schedule,
  start: Int,
  spot: Int,
) {
  require leads_back(network, legs, spot, start)
  require every leg in legs { is_kept(share, leg.stretch, floors, drawn, fuel) }
  require every k in 0..legs.size { can_keep(share, legs, k, floors, drawn, plan) }
  claim has_a_quick_way(network, fuel, plan, start, spot)

  prove every k, leg in legs { fuel_on(legs[..k + 1], fuel) <= time_left(leg, plan) } by {
    shares_add_up(legs[..k + 1], floors, drawn, fuel, share)
  }
}

proof fn thinning_keeps_a_way_quick(
  network: Network,
  before: [Int],
  after: [Int],
  plan: Schedule,
  start: Int,
  spot: Int,
) {
  require has_a_quick_way(network, before, plan, start, spot)
  require after.size == before.size and every i, amount in after { amount <= before[i] }
  claim has_a_quick_way(network, after, plan, start, spot)
}

spec fn wait_across(stretch: Stretch, fire: Fire) -> Int {
  (some(some(from)), some(some(to))) =
    (fire.arrivals.get(stretch.from), fire.arrivals.get(stretch.to)) else return 0
  (to - from).abs()
}

// With that much more fuel, a fire that's never held has the same times as the one that was.
proof fn fuel_stands_in_for_holds(
  network: Network,
  before: [Int],
  after: [Int],
  start: Int,
  holds: [Int],
  held: Fire,
) {
  require is_spread(held, network, before, [start], holds) and after.size == before.size
  require holds.size == network.joints.size and holds[start] == 0
  require every i, it in network.stretches { after[i] == max(before[i], wait_across(it, held)) }
  claim is_spread(held, network, after, [start], [])
  claim every i, it in network.stretches {
    after[i] <= max(before[i], (holds[it.from] - holds[it.to]).abs())
  }
}

proof fn a_quick_way_is_in_time(
  network: Network,
  fuel: [Int],
  start: Int,
  plan: Schedule,
  held: Fire,
  spot: Int,
) {
  require is_spread(held, network, fuel, [start], plan.holds)
    and has_a_quick_way(network, fuel, plan, start, spot)
  require plan.holds.size == network.joints.size and plan.holds[start] == 0
  require network.has_joint(spot) and plan.holds[spot] == plan.finale
  claim held.arrivals[spot] == plan.finale

  prove every way: Way {
    if leads_back(network, way.legs, spot, start) and is_quick(way.legs, fuel, plan) {
      held.arrivals[spot] is some(tick) and tick <= plan.finale
    }
  } by {
    the_flame_keeps_pace(network, fuel, start, plan, held, spot, way.legs, 0)
  }
}

proof fn the_flame_keeps_pace(
  network: Network,
  fuel: [Int],
  start: Int,
  plan: Schedule,
  held: Fire,
  spot: Int,
  legs: [Leg],
  count: Int,
) {
  require is_spread(held, network, fuel, [start], plan.holds) and 0 <= count <= legs.size
  require leads_back(network, legs, spot, start) and is_quick(legs, fuel, plan)
  require plan.holds.size == network.joints.size and plan.holds[start] == 0
  require network.has_joint(spot) and plan.holds[spot] == plan.finale
  claim held.arrivals[joint_after(legs, spot, count)] is some(tick)
    and tick + fuel_on(legs[..count], fuel) <= plan.finale
  decreases legs.size - count

  if count < legs.size {
    the_flame_keeps_pace(network, fuel, start, plan, held, spot, legs, count + 1)
  }
}

proof fn only_lit_spots_count(
  rival: Rival,
  network: Network,
  drawn: [Int],
  start: Int,
  arrivals: [Int?],
  spots: [Int],
) {
  require every spot in spots {
    0 <= spot < arrivals.size and is_earliest(network, drawn, start, spot, arrivals[spot])
  }

  claim rival.count_in_time(network, start, spots)
    == rival.count_in_time(network, start, spots.filter(spot => arrivals[spot] is not none))

  if spots.last() is some(spot) {
    only_lit_spots_count(rival, network, drawn, start, arrivals, spots[..spots.size - 1])
  }
}
