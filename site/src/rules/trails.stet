// The brief's rules about fire, in terms of the trails that a finger could trace from the start.
// A joint catches exactly when the earliest flame can reach it, and stays unlit if no trail leads
// to it.
import ./fire { Fire, is_spread }
import ./network { Network }

pub spec data Trail { stretches: [Int] }

// The quickest trail from the start to the joint takes this many ticks. It's none if there's no
// trail.
pub spec fn is_earliest(network: Network, fuel: [Int], start: Int, joint: Int, tick: Int?) -> Bool {
  opaque

  is_unbeaten = every trail: Trail {
    if end_of(network, start, trail.stretches) == joint {
      tick is some(caught) and caught <= ticks_along(fuel, trail.stretches)
    }
  }

  is_earned = tick is none or any trail: Trail {
    end_of(network, start, trail.stretches) == joint and tick == ticks_along(fuel, trail.stretches)
  }

  is_unbeaten and is_earned
}

pub proof fn every_arrival_is_the_earliest(fire: Fire, network: Network, fuel: [Int], start: Int) {
  require is_spread(fire, network, fuel, [start], [])
  claim every joint, tick in fire.arrivals { is_earliest(network, fuel, start, joint, tick) } by {
    prove every trail: Trail {
      if end_of(network, start, trail.stretches) == joint {
        tick is some(caught) and caught <= ticks_along(fuel, trail.stretches)
      }
    } by {
      no_trail_beats_the_fire(fire, network, fuel, start, trail.stretches)
    }

    if tick is some(caught) {
      the_fire_came_by_a_trail(fire, network, fuel, start, joint, caught)
    }
  }
}

// A trail is a list of stretches. This is none unless each goes on from where the last one ended.
pub spec fn end_of(network: Network, start: Int, trail: [Int]) -> Int? {
  claim if result is some(end) { network.has_joint(end) }

  if not network.has_joint(start) { return none }
  last = trail.last() else return start
  joint = try end_of(network, start, trail[..trail.size - 1])
  if network.exits[joint].has(last) { network.stretches[last].other_end(joint) } else { none }
}

pub spec fn ticks_along(fuel: [Int], trail: [Int]) -> Int {
  last = trail.last() else return 0
  ticks_along(fuel, trail[..trail.size - 1]) + (fuel.get(last) else 0)
}

pub proof fn no_trail_beats_the_fire(
  fire: Fire,
  network: Network,
  fuel: [Int],
  start: Int,
  trail: [Int],
) {
  require is_spread(fire, network, fuel, [start], [])
  claim if end_of(network, start, trail) is some(joint) {
    fire.arrivals[joint] is some(tick) and tick <= ticks_along(fuel, trail)
  }

  if trail.size > 0 {
    no_trail_beats_the_fire(fire, network, fuel, start, trail[..trail.size - 1])
  }
}

// The routes that lead back from a joint that caught at this tick.
pub spec fn trail_to(fire: Fire, network: Network, joint: Int, tick: Int) -> [Int] {
  decreases max(tick, 0)

  if not (0 <= joint < fire.routes.size) { return [] }
  route = fire.routes[joint] else return []
  stretch = network.stretches.get(route) else return []
  neighbor = stretch.other_end(joint)
  if not (0 <= neighbor < fire.arrivals.size) { return [] }
  set_out = fire.arrivals[neighbor] else return []
  if 0 <= set_out < tick { trail_to(fire, network, neighbor, set_out) + [route] } else { [] }
}

pub proof fn the_fire_came_by_a_trail(
  fire: Fire,
  network: Network,
  fuel: [Int],
  start: Int,
  joint: Int,
  tick: Int,
) {
  require is_spread(fire, network, fuel, [start], [])
  require network.has_joint(joint) and fire.arrivals[joint] == tick
  claim end_of(network, start, trail_to(fire, network, joint, tick)) == joint
  claim ticks_along(fuel, trail_to(fire, network, joint, tick)) == tick
  decreases tick

  if joint != start and fire.routes[joint] is some(route) {
    neighbor = network.stretches[route].other_end(joint)
    if fire.arrivals[neighbor] is some(set_out) {
      the_fire_came_by_a_trail(fire, network, fuel, start, neighbor, set_out)
    }
  }
}
