// When the fire first reaches each joint.
//
// A stretch holds fuel, which is its length times its thickness. A flame eats one unit of fuel in
// each tick of time, and so runs faster on thin strokes.
import ./network { Network }

pub data Fire {
  // The tick at which each joint catches, if it ever does.
  arrivals: List<Int?>,
  // The stretch that brings the flame to each joint. A source has none.
  routes: List<Int?>,
}

pub fn is_fuel_for(network: Network, fuel: [Int]) -> Bool {
  fuel.size == network.stretches.size and fuel.all(amount => amount > 0)
}

pub fn fuel_as_drawn(network: Network) -> List<Int> {
  claim is_fuel_for(network, result)
  claim every i, stretch in network.stretches {
    result[i] == stretch.length * stretch.drawn_thickness
  }

  network.stretches.map(stretch => stretch.length * stretch.drawn_thickness)
}

// The fire that's lit at one joint, at tick 0. trails.stet shows what `is_spread` amounts to.
pub fn ignite(network: Network, fuel: [Int], start: Int) -> Fire {
  proved require is_fuel_for(network, fuel) and network.has_joint(start)
  claim is_spread(result, network, fuel, [start], [])

  spread(network, fuel, [start], [])
}

// The tick before which no flame may pass a joint. With an empty list, nothing is held back.
pub fn hold_at(holds: [Int], joint: Int) -> Int { holds.get(joint) else 0 }

// Dijkstra's algorithm. For the tuner's sake, it takes several sources and can hold flames back.
pub fn spread(network: Network, fuel: [Int], sources: [Int], holds: [Int]) -> Fire {
  proved require is_fuel_for(network, fuel)
  proved require every source in sources { network.has_joint(source) }
  claim is_spread(result, network, fuel, sources, holds)
  claim every source in sources { result.routes[source] is none }

  unlit: List<Int?> = List.filled(network.joints.size, none)
  var fire = Fire { arrivals: unlit, routes: unlit }
  var flames = Heap<Flame>()
  for source in sources {
    invariant every flame in flames.items() { network.has_joint(flame.joint) }

    fire.arrivals[source] = 0
    flames.push(Flame { tick: 0, joint: source }, is_earlier)
  }

  while not flames.is_empty() {
    invariant has_causes(fire, network, fuel, sources, holds)
    invariant every joint in 0..network.joints.size {
      is_passed_on(fire, network, fuel, holds, joint) or is_waiting(fire, flames.items(), joint)
    }

    flame = flames.pop(is_earlier) else panic("the heap isn't empty")

    // A quicker flame may have got there since this one set out.
    if fire.arrivals[flame.joint] != flame.tick { continue }
    for done, exit in network.exits[flame.joint] {
      invariant has_causes(fire, network, fuel, sources, holds)
      invariant fire.arrivals[flame.joint] == flame.tick
      invariant every other in 0..network.joints.size {
        other == flame.joint
          or is_passed_on(fire, network, fuel, holds, other)
          or is_waiting(fire, flames.items(), other)
      }

      invariant every crossed in network.exits[flame.joint][..done] {
        has_crossed(fire, network, fuel, holds, flame.joint, crossed)
      }

      joint = network.stretches[exit].other_end(flame.joint)
      tick = max(flame.tick + fuel[exit], hold_at(holds, joint))
      if fire.arrivals[joint] is some(known) and known <= tick { continue }
      fire.arrivals[joint] = tick
      fire.routes[joint] = exit
      flames.push(Flame { tick, joint }, is_earlier)
    }
  }

  fire
}

data Flame { tick: Int, joint: Int }

fn is_earlier(a: Flame, b: Flame) -> Bool { a.tick < b.tick }

// A fire has run its course when nothing caught without a cause, and every flame was passed on.
pub spec fn is_spread(
  fire: Fire,
  network: Network,
  fuel: [Int],
  sources: [Int],
  holds: [Int],
) -> Bool {
  is_fuel_for(network, fuel)
    and has_causes(fire, network, fuel, sources, holds)
    and every joint in 0..network.joints.size { is_passed_on(fire, network, fuel, holds, joint) }
}

pub spec fn has_causes(
  fire: Fire,
  network: Network,
  fuel: [Int],
  sources: [Int],
  holds: [Int],
) -> Bool {
  fire.arrivals.size == network.joints.size
    and fire.routes.size == network.joints.size
    and (every source in sources { network.has_joint(source) and fire.arrivals[source] == 0 })
    and every joint, arrival in fire.arrivals {
      if arrival is some(tick) {
        sources.has(joint) or (tick > 0 and is_fed(fire, network, fuel, holds, joint))
      }
    }
}

// The joint's route comes from a neighbor that caught early enough for its flame to get here.
pub spec fn is_fed(fire: Fire, network: Network, fuel: [Int], holds: [Int], joint: Int) -> Bool {
  tick = fire.arrivals[joint] else return false
  route = fire.routes[joint] else return false
  if not network.exits[joint].has(route) { return false }
  set_out = fire.arrivals[network.stretches[route].other_end(joint)] else return false
  tick >= max(set_out + fuel[route], hold_at(holds, joint))
}

pub spec fn is_passed_on(
  fire: Fire,
  network: Network,
  fuel: [Int],
  holds: [Int],
  joint: Int,
) -> Bool {
  every exit in network.exits[joint] { has_crossed(fire, network, fuel, holds, joint, exit) }
}

// If the joint is lit, the far end of this exit catches by the time that its flame gets there.
pub spec fn has_crossed(
  fire: Fire,
  network: Network,
  fuel: [Int],
  holds: [Int],
  joint: Int,
  exit: Int,
) -> Bool {
  set_out = fire.arrivals[joint] else return true
  far_end = network.stretches[exit].other_end(joint)
  fire.arrivals[far_end] is some(tick)
    and tick <= max(set_out + fuel[exit], hold_at(holds, far_end))
}

spec fn is_waiting(fire: Fire, flames: [Flame], joint: Int) -> Bool {
  fire.arrivals[joint] is some(tick) and flames.has(Flame { tick, joint })
}
