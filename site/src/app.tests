import test_tabs { BrowserTab, css, open_tab, wait }
import ./helpers {
  candle, chosen, drag_through, is_visiting, keep_as, line_count, open_bare, open_corner, scale,
  summary, use_tool,
}

with test_tabs

test "README.md's example goes as it says" {
  set_time_limit(120s)
  tab = open_tab("/")
  expect summary(tab) == "5 of 5 spots will flare at 5.84 s."
  tab.click("Clear the floor")
  expect summary(tab) == "The floor is bare. Draw something."
  drag_through(tab, [(300.0, 300.0), (300.0, 200.0), (700.0, 200.0)])
  expect summary(tab) == "Choose Salamander, and put it on a line."
  use_tool(tab, "Salamander", [(300.0, 200.0)])
  expect summary(tab) == "Choose Spots, and mark a few for the finale."
  for end in [(300.0, 300.0), (700.0, 200.0)] { use_tool(tab, "Spots", [end]) }
  expect summary(tab) == "2 of 2 spots will flare at 1.00 s."
  tab.click("Light it")
  expect tab.is_visible("Pause")
  tab.click("Tune the thickness")
  expect tab.texts(css(".summary, .spots .astray"))
    == ["1 of 2 spots will flare at 2.00 s.", "1.50 s early."]
  tab.click("Tune the thickness")
  keep_as(tab, "Corner")
  tab.click("Copy link")
  (_, fragment) = (tab.copied() else "").cut('#')
  other = open_tab("/#{fragment else ""}")
  expect is_visiting(other) and summary(other) == "2 of 2 spots will flare at 1.00 s."
}

test "the show plays, pauses, ends and can be lit again" {
  set_time_limit(120s)
  tab = open_tab("/")
  tab.set_frame_rate(5)
  tab.click("Light it")
  wait(1s)
  tab.click("Pause")
  paused_at = tab.value("Time")
  expect 70 <= (paused_at.to_int() else 0) <= 110
  wait(1s)
  expect tab.value("Time") == paused_at
  tab.click("Resume")
  wait(12s)
  tab.click("Light again")
  wait(1s)
  tab.click("Rewind")
  expect tab.value("Time") == "0" and tab.is_visible("Light it")
}

test "the panel says what a show still needs" {
  set_time_limit(120s)
  tab = open_bare()
  drag_through(tab, [(100.0, 100.0), (500.0, 100.0)])
  expect summary(tab) == "Choose Salamander, and put it on a line." and tab.is_disabled("Light it")
  use_tool(tab, "Salamander", [(100.0, 100.0)])
  expect summary(tab) == "Choose Spots, and mark a few for the finale."
  expect tab.texts(css(".clock")) == ["0.00 s / 4.50 s"]
  use_tool(tab, "Draw", [(100.0, 700.0), (500.0, 700.0)])
  use_tool(tab, "Spots", [(500.0, 700.0)])
  expect summary(tab) == "The fire reaches none of the spots."
}

test "spots are brought into time, and those that can't be are pointed out" {
  set_time_limit(120s)
  tab = open_corner()
  expect tab.texts(css(".summary")) == ["2 of 3 spots will flare at 1.00 s."]
  expect tab.texts(css(".spots li")) == [
    "In time (0.50 s as drawn)",
    "In time (2.00 s as drawn)",
    "Unlit. No line joins it to the salamander.",
  ]
  drag_through(tab, [(500.0, 200.0)])
  expect tab.texts(css(".spots li"))[3]
    == "0.50 s early. No thickness brings it into time with the rest."
  tab.click("Tune the thickness")
  expect tab.texts(css(".spots li"))[0] == "1.50 s early."
}

test "a joined line turns to ash, an island stays as it is, and an edit rewinds the show" {
  set_time_limit(120s)
  tab = open_corner()
  unit = scale(tab)
  island = tab.color_at(css("#floor"), 450.0 * unit, 700.0 * unit)
  expect island.b > island.r
  expect tab.color_at(css("#floor"), 450.0 * unit, 200.0 * unit).r > 220
  tab.type("Time", "350")
  expect 60 < tab.color_at(css("#floor"), 450.0 * unit, 200.0 * unit).r < 160
  expect tab.color_at(css("#floor"), 450.0 * unit, 700.0 * unit) == island
  tab.click("Undo")
  expect tab.value("Time") == "0"
}

// Both of the candle's feet touch the table, and the salamander is at the table's end.
fn open_candle_on_table() -> BrowserTab {
  tab = open_bare(width: 1800, height: 1200)
  drag_through(tab, [(100.0, 600.0), (900.0, 600.0)])
  drag_through(tab, candle)
  use_tool(tab, "Salamander", [(100.0, 600.0)])
  tab
}

test "a flame climbs each side of a narrow candle" {
  set_time_limit(120s)
  tab = open_candle_on_table()
  unit = scale(tab)
  tab.type("Time", "250")

  // A flame's heart is almost white, which neither the kindling above nor the embers below are.
  for (x, y) in [(400.0, 400.0), (420.0, 420.0)] {
    expect tab.color_at(css("#floor"), x * unit, y * unit).g > 240
    expect tab.color_at(css("#floor"), x * unit, (y - 90.0) * unit).g < 220
    expect tab.color_at(css("#floor"), x * unit, (y + 150.0) * unit).g < 140
  }
}

test "spots on both sides of a narrow candle flare together" {
  set_time_limit(120s)
  tab = open_candle_on_table()
  tab.click("Spots")
  for place in [(400.0, 450.0), (420.0, 500.0)] { drag_through(tab, [place]) }
  expect tab.texts(css(".summary"))[0].starts_with("2 of 2 spots will flare at ")

  // The first spot snaps to (400, 449), which catches at 2.255 s, and the panel rounds that down.
  expect tab.texts(css(".spots li")) == ["In time (2.25 s as drawn)", "In time (2.11 s as drawn)"]
}

test "each picture's button lays it out, and Undo and Redo go between them" {
  set_time_limit(120s)
  tab = open_tab("/")
  cake = summary(tab)
  expect cake.starts_with("5 of 5 spots") and tab.is_disabled("Undo") and tab.is_disabled("Redo")
  tab.click("Sheaf of wheat")
  wheat = summary(tab)
  expect wheat.starts_with("5 of 5 spots") and wheat != cake
  expect line_count(tab) == 76
  tab.click("Rosette tart")
  tart = summary(tab)
  expect tart.starts_with("6 of 6 spots")

  // A press that changes nothing isn't a step to undo.
  tab.click("Rosette tart")
  tab.click("Undo")
  expect summary(tab) == wheat
  tab.click("Undo")
  expect summary(tab) == cake and tab.is_disabled("Undo")
  tab.click("Redo")
  expect summary(tab) == wheat
  tab.click("Redo")
  expect summary(tab) == tart and tab.is_disabled("Redo")

  // A new change drops what could have been redone.
  tab.click("Undo")
  tab.click("Birthday cake")
  expect summary(tab) == cake and tab.is_disabled("Redo")
}

test "fire takes 1.2, 2 and 3.6 s to run 400 along Straw, Twig and Branch" {
  set_time_limit(120s)
  tab = open_bare()
  tab.click("Tune the thickness")
  for (label, x, y) in [
    ("Straw", 200.0, 200.0), ("Twig", 1000.0, 200.0), ("Branch", 600.0, 600.0),
  ] {
    // Choosing a thickness goes back to drawing, from whichever tool it was.
    tab.click(label)
    expect chosen(tab) == ["Draw", label]
    drag_through(tab, [(600.0, 200.0), (x, y)])
    use_tool(tab, "Spots", [(x, y)])
  }

  use_tool(tab, "Salamander", [(600.0, 200.0)])
  expect tab.texts(css(".spots li"))
    == ["2.40 s early.", "1.60 s early.", "In time (3.60 s as drawn)"]
}

test "a spot that's out of time by a hair isn't said to be 0.00 s early" {
  set_time_limit(120s)
  tab = open_tab("/")
  tab.click("Rosette tart")
  tab.click("Tune the thickness")
  expect tab.texts(css(".spots .astray"))[..2] == ["Under 0.01 s early.", "0.55 s early."]
}

// Where each of these marks is, in hundredths of the timeline.
fn marks(tab: BrowserTab, selector: Str) -> List<F64> {
  track = tab.bounding_box(css(".marks"))
  tab.bounding_boxes(css(selector))
    .map(mark => (100.0 * (mark.x + mark.width / 2.0 - track.x) / track.width).round())
}

test "the timeline marks when each spot flares, and tells apart those that are out of time" {
  set_time_limit(120s)
  tab = open_corner()
  drag_through(tab, [(500.0, 200.0)])

  // The spot on the island has no mark.
  expect tab.texts(css(".clock")) == ["0.00 s / 3.50 s"]
  expect marks(tab, ".marks span") == [29.0, 29.0, 14.0]
  expect marks(tab, ".marks .astray") == [14.0]
  tab.click("Tune the thickness")
  expect tab.texts(css(".clock")) == ["0.00 s / 4.50 s"]
  expect marks(tab, ".marks span") == [11.0, 44.0, 22.0]
  expect marks(tab, ".marks .astray") == [11.0, 22.0]
}

// How tall the floor is, together with the play button and the timeline below it.
fn stage_height(tab: BrowserTab) -> F64 {
  controls = tab.bounding_box(css(".transport"))
  controls.y + controls.height - tab.bounding_box(css("#floor")).y
}

test "on a phone that's turned sideways, the whole floor shows together with its timeline" {
  set_time_limit(120s)
  tab = open_tab("/")
  tab.resize(844, 390)
  expect stage_height(tab) <= 390.0
}

test "in a window of any shape, the floor keeps its own, and fits along with its timeline" {
  set_time_limit(120s)
  tab = open_tab("/")
  for width in [320, 390, 568, 844, 960, 961, 1280, 2560] {
    for height in [280, 390, 460, 600, 800, 1440] {
      tab.resize(width, height)
      floor = tab.bounding_box(css("#floor"))
      expect stage_height(tab) <= F64(height) and not tab.overflows_horizontally(css("html"))
      expect (floor.width - 1.5 * floor.height).abs() < 1.0

      // It isn't made to fit by being tiny.
      expect floor.width >= F64(width) / 2.0 or floor.height >= F64(height) / 2.0
    }
  }
}

// The header, the toolbar and the shelf could each take room from it, as buttons or shows are
// added.
test "on a laptop and a phone, the floor is wide and near the top, whatever is on the shelf" {
  set_time_limit(120s)
  tab = open_tab("/")
  if each(false, true) {
    for name in ["A", "B", "W".repeat(40)] { keep_as(tab, name) }
  }

  for (width, least_width, lowest_top) in [(1280, 864.0, 122.0), (390, 366.0, 245.5)] {
    tab.resize(width, 800)
    floor = tab.bounding_box(css("#floor"))
    page_top = tab.bounding_box(css("html")).y
    expect floor.width >= least_width and floor.y - page_top <= lowest_top
    expect not tab.overflows_horizontally(css("html"))
  }
}
