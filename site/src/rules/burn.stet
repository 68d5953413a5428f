// How one stretch burns. A flame may come in from each end, and the two go out where they meet.

// The ticks at which its two ends catch. One end lights the other, if nothing else does sooner.
pub data Burn { fuel: Int, from_tick: Int, to_tick: Int }
  where fuel > 0 and from_tick <= to_tick + fuel and to_tick <= from_tick + fuel

pub fn Burn.first_tick(self) -> Int { min(@from_tick, @to_tick) }
pub fn Burn.last_tick(self) -> Int { @to_tick + @fuel - @meeting() }

// How much fuel there is between the `from` end and where the flames meet.
fn Burn.meeting(self) -> Int { (@to_tick - @from_tick + @fuel) / 2 }

// How much fuel has gone by this tick, from the `from` end and from the `to` end.
pub fn Burn.eaten(self, tick: Int) -> (Int, Int) {
  // The two flames never pass each other, so no fuel burns twice.
  claim result.0 >= 0 and result.1 >= 0 and result.0 + result.1 <= @fuel

  // It starts with the earliest flame, and in the end all of it has burned.
  claim (result.0 + result.1 > 0) == (tick > min(@from_tick, @to_tick))
  claim (result.0 + result.1 == @fuel) == (tick >= @last_tick())

  // Neither end burns before its own flame has come.
  claim result.0 <= max(tick - @from_tick, 0) and result.1 <= max(tick - @to_tick, 0)

  // Neither flame dawdles. Each eats one unit in each tick, until none is left.
  claim result.0 + result.1 == min(@fuel, max(tick - @from_tick, 0) + max(tick - @to_tick, 0))

  ((tick - @from_tick).clamp(0, @meeting()), (tick - @to_tick).clamp(0, @fuel - @meeting()))
}

pub proof fn ash_stays_ash(burn: Burn, earlier: Int, later: Int) {
  require earlier <= later
  claim burn.eaten(earlier).0 <= burn.eaten(later).0
  claim burn.eaten(earlier).1 <= burn.eaten(later).1
}
