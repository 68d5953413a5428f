import ./helpers { PegStretch, at, network_of }

test "a long thin way round beats a short thick one, and an island stays unlit" {
  var network = Network()
  network.lay(at(0, 0), at(50, 0), 16)
  network.lay(at(0, 0), at(18, 24), 2)
  network.lay(at(50, 0), at(18, 24), 2)
  network.lay(at(90, 90), at(99, 90), 2)
  fire = ignite(network, fuel_as_drawn(network), 0)
  expect fire.arrivals == [some(0), some(1400), some(600), none, none]
  expect fire.routes == [none, some(2), some(1), none, none]
}

// Passes the flame along every stretch, as many times as there are joints.
fn arrivals_by_brute_force(network: Network, fuel: [Int]) -> List<Int?> {
  var arrivals: List<Int?> = List.filled(network.joints.size, none)
  arrivals[0] = 0
  for _ in network.joints {
    for i, stretch in network.stretches {
      for (near, far) in [(stretch.from, stretch.to), (stretch.to, stretch.from)] {
        lit = arrivals[near] else continue
        arrivals[far] = min(lit + fuel[i], arrivals[far] else Int.max_value())
      }
    }
  }

  arrivals
}

test "the fire agrees with brute force" (stretches: List<PegStretch>) {
  network = network_of(stretches)
  fuel = fuel_as_drawn(network)
  expect ignite(network, fuel, 0).arrivals == arrivals_by_brute_force(network, fuel)
}
