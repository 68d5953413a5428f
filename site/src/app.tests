import test_tabs { BrowserTab, css, open_tab, wait }

with test_tabs

test "the show plays, pauses, ends and can be lit again" {
  set_time_limit(120s)
  tab = open_tab("/")
  tab.set_frame_rate(5)
  tab.click("Light it")
  wait(1s)
  tab.click("Pause")
  paused_at = tab.value("Time")
  expect 70 <= (paused_at.to_int() else 0) <= 110
  wait(1s)
  expect tab.value("Time") == paused_at
  tab.click("Resume")
  wait(12s)
  tab.click("Light again")
  wait(1s)
  tab.click("Rewind")
  expect tab.value("Time") == "0" and tab.is_visible("Light it")
}

fn scale(tab: BrowserTab) -> F64 { tab.bounding_box(css("#floor")).width / 1200.0 }

fn drag_through(tab: BrowserTab, places: [(F64, F64)]) {
  for i, place in places {
    tab.point_at(css("#floor"), place.0 * scale(tab), place.1 * scale(tab))
    if i == 0 { tab.pointer_down() }
  }

  tab.pointer_up()
}

// Arms of 100 and 400 leave the salamander, and a third line touches neither. Each has a spot.
fn open_corner() -> BrowserTab {
  tab = open_tab("/")
  tab.click("Clear the floor")
  drag_through(tab, [(300.0, 300.0), (300.0, 200.0), (700.0, 200.0)])
  drag_through(tab, [(300.0, 700.0), (700.0, 700.0)])
  tab.click("Salamander")
  drag_through(tab, [(300.0, 200.0)])
  tab.click("Spots")
  for place in [(300.0, 300.0), (700.0, 200.0), (700.0, 700.0)] { drag_through(tab, [place]) }
  tab
}

test "spots are brought into time, and those that can't be are pointed out" {
  set_time_limit(120s)
  tab = open_corner()
  expect tab.texts(css(".summary")) == ["2 of 3 spots will flare at 1.00 s."]
  expect tab.texts(css(".spots li")) == [
    "In time (0.50 s as drawn)",
    "In time (2.00 s as drawn)",
    "Unlit. No line joins it to the salamander.",
  ]
  drag_through(tab, [(500.0, 200.0)])
  expect tab.texts(css(".spots li"))[3]
    == "0.50 s early. No thickness brings it into time with the rest."
  tab.click("Tune the thickness")
  expect tab.texts(css(".spots li"))[0] == "1.50 s early."
}

test "a joined line turns to ash, an island stays as it is, and an edit rewinds the show" {
  set_time_limit(120s)
  tab = open_corner()
  unit = scale(tab)
  island = tab.color_at(css("#floor"), 450.0 * unit, 700.0 * unit)
  expect island.b > island.r
  expect tab.color_at(css("#floor"), 450.0 * unit, 200.0 * unit).r > 220
  tab.type("Time", "350")
  expect 60 < tab.color_at(css("#floor"), 450.0 * unit, 200.0 * unit).r < 160
  expect tab.color_at(css("#floor"), 450.0 * unit, 700.0 * unit) == island
  tab.click("Undo")
  expect tab.value("Time") == "0"
}

test "a spot off the lines is refused, and erasing can be undone" {
  set_time_limit(120s)
  tab = open_corner()
  drag_through(tab, [(900.0, 450.0)])
  expect tab.is_visible("Put the spot on a line.")
  tab.click("Erase")
  drag_through(tab, [(500.0, 650.0), (500.0, 750.0)])
  expect tab.count(css(".spots li")) == 2
  tab.click("Undo")
  expect tab.count(css(".spots li")) == 3
}

test "an interrupted touch draws nothing" {
  set_time_limit(120s)
  tab = open_tab("/")
  tab.click("Clear the floor")
  tab.finger_down(css("#floor"), 50.0, 50.0)
  tab.finger_move(css("#floor"), 200.0, 90.0)
  tab.cancel_touch()
  expect tab.is_visible("The floor is bare. Draw something.") and tab.is_disabled("Light it")
}

// A table, and a narrow candle in one stroke, whose feet both touch it.
fn open_candle() -> BrowserTab {
  tab = open_tab("/")
  tab.resize(1800, 1200)
  tab.click("Clear the floor")
  drag_through(tab, [(100.0, 600.0), (900.0, 600.0)])
  drag_through(tab, [(400.0, 597.0), (400.0, 300.0), (420.0, 300.0), (420.0, 597.0)])
  tab.click("Salamander")
  drag_through(tab, [(100.0, 600.0)])
  tab
}

test "a flame climbs each side of a narrow candle" {
  set_time_limit(120s)
  tab = open_candle()
  unit = scale(tab)
  tab.type("Time", "250")

  // A flame's heart is almost white, which neither the kindling above nor the embers below are.
  for (x, y) in [(400.0, 400.0), (420.0, 420.0)] {
    expect tab.color_at(css("#floor"), x * unit, y * unit).g > 240
    expect tab.color_at(css("#floor"), x * unit, (y - 90.0) * unit).g < 220
    expect tab.color_at(css("#floor"), x * unit, (y + 150.0) * unit).g < 140
  }
}

test "spots on both sides of a narrow candle flare together" {
  set_time_limit(120s)
  tab = open_candle()
  tab.click("Spots")
  for place in [(400.0, 450.0), (420.0, 500.0)] { drag_through(tab, [place]) }
  expect tab.texts(css(".summary"))[0].starts_with("2 of 2 spots will flare at ")

  // The first spot snaps to (400, 449), which catches at 2.255 s, and the panel rounds that down.
  expect tab.texts(css(".spots li")) == ["In time (2.25 s as drawn)", "In time (2.11 s as drawn)"]
}
