import sim
import ./helpers { Peg, PegStretch, at, network_of, peg_place }
import ./stroke { thickest, thinnest }

// Joint 0 has an arm to joint 1, another to joint 2, and a third that leads to no spot.
fn arms(first: Int, second: Int) -> Network {
  var network = Network()
  network.lay(at(0, 0), at(0, first), 6)
  network.lay(at(0, 0), at(second, 0), 6)
  network.lay(at(0, 0), at(30, 40), 6)
  network
}

test "the short arm is thickened and the long one thinned, and the other is left alone" {
  expect tune(arms(100, 400), 0, [1, 2]) == Tuning { fuel: [12_000, 12_000, 3000], finale: 12_000 }
}

test "spots that are already in time need no change" {
  expect tune(arms(100, 100), 0, [1, 2]) == Tuning { fuel: [6000, 6000, 3000], finale: 6000 }
}

test "one arm can be eight times the other, and no more" {
  expect tune(arms(100, 800), 0, [1, 2]).fuel == [16_000, 16_000, 3000]
  expect tune(arms(100, 801), 0, [1, 2]) == Tuning { fuel: [6000, 48_060, 3000], finale: 48_060 }
}

fn joints_at(network: Network, pegs: [Peg]) -> List<Int> {
  pegs[..min(pegs.size, 6)].filter_map(peg => network.joint_at(peg_place(peg)))
}

fn most_in_time(network: Network, fuel: [Int], spots: [Int]) -> Int {
  require is_fuel_for(network, fuel) and network.has_joint(0)

  arrivals = ignite(network, fuel, 0).arrivals
  ticks = spots.filter_map(spot => arrivals[spot])
  ticks.map(tick => ticks.count(other => other == tick)).max() else 0
}

test "the whole group catches at the finale, with no line too thin or thick" (
  stretches: [PegStretch; 14],
  pegs: List<Peg>,
) {
  network = network_of(stretches)
  spots = joints_at(network, pegs)
  tuned = tune(network, 0, spots)
  for i, stretch in network.stretches {
    expect stretch.length * 2 <= tuned.fuel[i] <= stretch.length * 16
  }

  arrivals = ignite(network, tuned.fuel, 0).arrivals
  largest = largest_group(network, Leeway(network, full_boldness), 0, [], spots, 0)
  expect spots.count(spot => arrivals[spot] is some(tick) and tuned.finale == tick) == largest.size
}

// The pegs are 30 across and 40 down from each other, so these amounts of fuel often tie.
test "no other thicknesses bring more spots into time" (
  stretches: [PegStretch; 14],
  pegs: List<Peg>,
) {
  network = network_of(stretches)
  spots = joints_at(network, pegs)
  best = most_in_time(network, tune(network, 0, spots).fuel, spots)
  for _ in 0..30 {
    rival = network.stretches.map(
      it => (1200 * (1 + Sim.below(4))).clamp(it.length * thinnest, it.length * thickest)
    )
    expect most_in_time(network, rival, spots) <= best
  }
}
