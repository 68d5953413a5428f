// Other ways that the lines could have been tuned, for the tuner's claims to be measured against.
import ./network { Network }
import ./stroke { thickest, thinnest }
import ./trails { is_earliest }

// Any amount of fuel for each stretch, and any tick for the finale.
pub spec data Rival { fuel: [Int], finale: Int }

// No line is too thin or too thick.
pub spec fn is_allowed(network: Network, fuel: [Int]) -> Bool {
  fuel.size == network.stretches.size and every i, stretch in network.stretches {
    stretch.length * thinnest <= fuel[i] <= stretch.length * thickest
  }
}

pub spec fn Rival.is_in_time(self, network: Network, start: Int, spot: Int) -> Bool {
  is_earliest(network, @fuel, start, spot, some(@finale))
}

pub spec fn Rival.count_in_time(self, network: Network, start: Int, spots: [Int]) -> Int {
  spots.count(spot => @is_in_time(network, start, spot))
}
