import json
import test_tabs { BrowserTab, TestColor, css, open_blank_tab, open_tab }
import ./rules/keepsake { Keepsake }
import ./rules/link { link_to }
import ./rules/sketch { Sketch }

pub fn scale(tab: BrowserTab) -> F64 { tab.bounding_box(css("#floor")).width / 1200.0 }

// Where marks of one color overlap, the canvas may round it by a little.
pub fn is_like(a: TestColor, b: TestColor) -> Bool {
  [a.r - b.r, a.g - b.g, a.b - b.b, a.a - b.a].all(difference => difference.abs() <= 2)
}

pub fn drag_through(tab: BrowserTab, places: [(F64, F64)]) {
  for i, place in places {
    tab.point_at(css("#floor"), place.0 * scale(tab), place.1 * scale(tab))
    if i == 0 { tab.pointer_down() }
  }

  tab.pointer_up()
}

pub fn use_tool(tab: BrowserTab, tool: Str, places: [(F64, F64)]) {
  tab.click(tool)
  drag_through(tab, places)
}

// The spots are marked in order, and Spots is left as the tool.
pub fn set_start_and_spots(tab: BrowserTab, start: (F64, F64), spots: [(F64, F64)]) {
  use_tool(tab, "Salamander", [start])
  tab.click("Spots")
  for place in spots { drag_through(tab, [place]) }
}

pub fn open_bare(width: Int = 1280, height: Int = 800) -> BrowserTab {
  tab = open_tab("/")
  tab.resize(width, height)
  tab.click("Clear the floor")
  tab
}

// Arms of 100 and 400 leave the salamander, and a third line touches neither. Each has a spot.
pub fn open_corner() -> BrowserTab {
  open_with(
    [[(300.0, 300.0), (300.0, 200.0), (700.0, 200.0)], [(300.0, 700.0), (700.0, 700.0)]],
    (300.0, 200.0),
    [(300.0, 300.0), (700.0, 200.0), (700.0, 700.0)],
  )
}

// Lays Twigs on a bare floor, puts the salamander on one, and marks the spots in order.
pub fn open_with(lines: [List<(F64, F64)>], start: (F64, F64), spots: [(F64, F64)]) -> BrowserTab {
  tab = open_bare()
  for corners in lines { drag_through(tab, corners) }
  set_start_and_spots(tab, start, spots)
  tab
}

// The corners of a narrow candle, whose sides are 20 apart.
pub const candle: List<(F64, F64)> = [
  (400.0, 597.0), (400.0, 300.0), (420.0, 300.0), (420.0, 597.0),
]

// A T and an island. Two spots are in time, and the others are late, early and unlit.
pub fn open_tee() -> BrowserTab {
  open_with(
    [
      [(540.0, 100.0), (660.0, 100.0)],
      [(600.0, 100.0), (600.0, 700.0)],
      [(900.0, 700.0), (1000.0, 700.0)],
    ],
    (600.0, 100.0),
    [(540.0, 100.0), (660.0, 100.0), (600.0, 700.0), (600.0, 100.0), (1000.0, 700.0)],
  )
}

pub fn open_saved(sketch: Sketch, browser: Str = "tab") -> BrowserTab {
  tab = open_blank_tab(browser: browser)
  tab.store(:local, "sketch", json.encode(sketch))
  tab.visit("/")
  tab
}

// The person's own floor, as it's saved.
pub fn floor_of(tab: BrowserTab) -> Sketch? { Sketch.from_saved(try tab.stored(:local, "sketch")) }

// How many lines a screen reader is told that the floor has. This checks those words too.
pub fn line_count(tab: BrowserTab) -> Int {
  words = tab.name_of(css("#floor"))
  count = words.words().list().filter_map(word => word.to_int()).first() else panic("no count")
  expect words
    == "The oven floor, with {count} {if count == 1 { "line" } else { "lines" }} of kindling"
  count
}

pub fn summary(tab: BrowserTab) -> Text { tab.texts(css(".summary"))[0] }

// The tool and the thickness that are chosen.
pub fn chosen(tab: BrowserTab) -> List<Text> { tab.texts(css(`[aria-pressed="true"]`)) }

pub fn shelf_names(tab: BrowserTab) -> List<Text> { tab.texts(css(".shelf .name")) }

pub fn keep_as(tab: BrowserTab, name: Str) {
  tab.click("Keep")
  submit_name(tab, name)
}

pub fn submit_name(tab: BrowserTab, name: Str) {
  tab.type("Name", name)
  tab.click("Keep it")
}

// A button of the question that's being asked.
pub fn in_question(button: Str) -> Text { css("dialog.confirm button", text: button) }

pub fn answer(tab: BrowserTab, button: Str) { tab.click(in_question(button)) }

pub fn address_of(keepsake: Keepsake) -> Text { "/#{link_to(keepsake)}" }
pub fn is_visiting(tab: BrowserTab) -> Bool { tab.is_visible("Back to my floor") }
