// How times are put into words.
import ./rules/show { seconds_in, ticks_per_second }

pub fn seconds(ticks: Int) -> Text { "{seconds_in(ticks).to_fixed(2)} s" }

expect seconds(12_000) == "1.20 s"

// How far out of time a spot is, to begin a sentence with.
pub fn offset(ticks: Int) -> Text {
  if ticks < ticks_per_second / 100 { "Under 0.01 s" } else { seconds(ticks) }
}

test "a spot that's out of time is out by something, and by about what's said" {
  for ticks in 1..=2 * ticks_per_second {
    words = offset(ticks)
    if words == "Under 0.01 s" {
      expect ticks < 100
    } else {
      said = words.strip_suffix(" s")?.to_float() else panic("it isn't a number of seconds")
      expect said > 0.0 and (said * 10_000.0 - F64(ticks)).round().abs() <= 50.0
    }
  }
}
