// When the fire first reaches each joint.
//
// A stretch holds fuel, which is its length times its thickness. A flame eats one unit of fuel in
// each tick of time, and so runs faster on thin strokes.
import ./network { Network }

pub data Fire {
  // The tick at which each joint catches, if it ever does.
  arrivals: List<Int?>,
  // The stretch that brings the flame to each joint. A source has none.
  routes: List<Int?>,
}

pub fn is_fuel_for(network: Network, fuel: [Int]) -> Bool {
  fuel.size == network.stretches.size and fuel.all(amount => amount > 0)
}

pub fn fuel_as_drawn(network: Network) -> List<Int> {
  claim is_fuel_for(network, result)

  network.stretches.map(stretch => stretch.length * stretch.drawn_thickness)
}

// The fire that's lit at one joint, at tick 0.
pub fn ignite(network: Network, fuel: [Int], start: Int) -> Fire {
  proved require is_fuel_for(network, fuel) and network.has_joint(start)

  spread(network, fuel, [start], List.filled(network.joints.size, 0))
}

// Dijkstra's algorithm. For the tuner's sake it takes several sources, and for each joint a tick
// before which the flame may not pass it.
pub fn spread(network: Network, fuel: [Int], sources: [Int], holds: [Int]) -> Fire {
  proved require is_fuel_for(network, fuel) and holds.size == network.joints.size
  proved require sources.all(source => network.has_joint(source))

  unlit: List<Int?> = List.filled(network.joints.size, none)
  var fire = Fire { arrivals: unlit, routes: unlit }
  var flames = Heap<Flame>()
  for source in sources {
    fire.arrivals[source] = 0
    flames.push(Flame { tick: 0, joint: source }, is_earlier)
  }

  while flames.pop(is_earlier) is some(flame) {
    // A quicker flame may have got there since this one set out.
    if fire.arrivals[flame.joint] != flame.tick { continue }
    for exit in network.exits[flame.joint] {
      joint = network.stretches[exit].other_end(flame.joint)
      tick = max(flame.tick + fuel[exit], holds[joint])
      if fire.arrivals[joint] is some(known) and known <= tick { continue }
      fire.arrivals[joint] = tick
      fire.routes[joint] = exit
      flames.push(Flame { tick, joint }, is_earlier)
    }
  }

  fire
}

data Flame { tick: Int, joint: Int }

fn is_earlier(a: Flame, b: Flame) -> Bool { a.tick < b.tick }
