// How times are put into words.
import ./rules/show { ticks_per_second }

pub fn seconds(ticks: Int) -> Text { "{(F64(ticks) / F64(ticks_per_second)).to_fixed(2)} s" }

expect seconds(12_000) == "1.20 s"
