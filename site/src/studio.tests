// What a person has made isn't lost.
import test_tabs { BrowserTab, css }
import ./helpers { open_corner }

with test_tabs

// How many lines there are, how long they burn, and when each spot flares.
fn report(tab: BrowserTab) -> List<Text> {
  [tab.name_of(css("#floor"))] + tab.texts(css(".clock, .summary, .spots li"))
}

test "the lines, the salamander and the spots are still there after a reload" {
  set_time_limit(120s)
  tab = open_corner()
  tab.reload()
  expect report(tab) == [
    "The oven floor, with 2 lines of kindling",
    "0.00 s / 3.50 s",
    "2 of 3 spots will flare at 1.00 s.",
    "In time (0.50 s as drawn)",
    "In time (2.00 s as drawn)",
    "Unlit. No line joins it to the salamander.",
  ]
}
