// Why a group can meet by the schedule, if it can meet at all.
part of schedule

spec fn are_holds(holds: [Int], backward: Fire, finale: Int) -> Bool {
  holds.size == backward.arrivals.size
    and every joint, to_go in backward.arrivals { holds[joint] == finale - (to_go else finale) }
}

proof fn a_rival_has_a_way_back(
  rival: Rival,
  network: Network,
  leeway: Leeway,
  start: Int,
  group: [Int],
  backward: Fire,
) {
  require unites(rival, network, leeway, start, group) and network.has_joint(start)
  require is_spread(backward, network, leeway.most, group, [])
  claim backward.arrivals[start] is not none

  prove every trail: Trail {
    if end_of(network, start, trail.stretches) == group[0] { backward.arrivals[start] is not none }
  } by {
    fire_runs_back(network, leeway.most, start, group, backward, trail.stretches)
  }
}

proof fn fire_runs_back(
  network: Network,
  fuel: [Int],
  start: Int,
  group: [Int],
  backward: Fire,
  trail: [Int],
) {
  require is_spread(backward, network, fuel, group, []) and network.has_joint(start)
  claim if end_of(network, start, trail) is some(joint) and backward.arrivals[joint] is not none {
    backward.arrivals[start] is not none
  }

  if trail.size > 0 {
    fire_runs_back(network, fuel, start, group, backward, trail[..trail.size - 1])
  }
}

// A rival's flame can't pass a joint so early that even the thickest way on would reach a spot too
// soon.
proof fn a_rival_obeys_holds(
  rival: Rival,
  network: Network,
  leeway: Leeway,
  start: Int,
  group: [Int],
  backward: Fire,
  trail: [Int],
  joint: Int,
  to_go: Int,
) {
  require unites(rival, network, leeway, start, group)
  require is_spread(backward, network, leeway.most, group, [])
  require end_of(network, start, trail) == joint and backward.arrivals[joint] == to_go
  claim rival.finale <= ticks_along(rival.fuel, trail) + to_go
  decreases to_go

  if not group.has(joint) and backward.routes[joint] is some(route) {
    next = network.stretches[route].other_end(joint)
    if backward.arrivals[next] is some(left) {
      a_rival_obeys_holds(
        rival,
        network,
        leeway,
        start,
        group,
        backward,
        trail + [route],
        next,
        left,
      )
    }
  }
}

// The quickest fire keeps up with a rival's that sets out late enough to have the same finale.
proof fn the_quickest_keeps_up(
  rival: Rival,
  network: Network,
  leeway: Leeway,
  start: Int,
  group: [Int],
  backward: Fire,
  finale: Int,
  holds: [Int],
  quickest: Fire,
  trail: [Int],
) {
  require unites(rival, network, leeway, start, group)
  require is_spread(backward, network, leeway.most, group, [])
    and are_holds(holds, backward, finale)
  require is_spread(quickest, network, leeway.least, [start], holds) and rival.finale <= finale
  claim if end_of(network, start, trail) is some(joint) {
    quickest.arrivals[joint] is some(tick)
      and 0 <= tick <= ticks_along(rival.fuel, trail) + finale - rival.finale
  }

  if trail.size > 0 and end_of(network, start, trail) is some(joint) {
    the_quickest_keeps_up(
      rival,
      network,
      leeway,
      start,
      group,
      backward,
      finale,
      holds,
      quickest,
      trail[..trail.size - 1],
    )
    if backward.arrivals[joint] is some(to_go) {
      a_rival_obeys_holds(rival, network, leeway, start, group, backward, trail, joint, to_go)
    }
  }
}

proof fn the_quickest_meets_too(
  rival: Rival,
  network: Network,
  leeway: Leeway,
  start: Int,
  group: [Int],
  backward: Fire,
  finale: Int,
  holds: [Int],
  quickest: Fire,
) {
  require unites(rival, network, leeway, start, group)
  require is_spread(backward, network, leeway.most, group, [])
    and are_holds(holds, backward, finale)
  require is_spread(quickest, network, leeway.least, [start], holds)
    and backward.arrivals[start] == finale
  claim every spot in group { quickest.arrivals[spot] == finale } by {
    a_rival_obeys_holds(rival, network, leeway, start, group, backward, [], start, finale)
    prove every trail: Trail {
      if end_of(network, start, trail.stretches) == spot {
        quickest.arrivals[spot] is some(tick)
          and tick <= ticks_along(rival.fuel, trail.stretches) + finale - rival.finale
      }
    } by {
      the_quickest_keeps_up(
        rival, network, leeway, start, group, backward, finale, holds, quickest, trail.stretches,
      )
    }
  }
}
