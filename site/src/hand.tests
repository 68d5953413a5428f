// What presses and drags do, from the pointer to the floor.
import test_tabs { BrowserTab, css }
import ./helpers {
  candle, drag_through, floor_of, line_count, open_bare, open_corner, open_with, scale,
  set_start_and_spots, summary, use_tool,
}
import ./rules/helpers as drawing
import ./rules/sketch { Sketch }

with test_tabs

test "a line that's let go in the middle of the floor meets its reflection" {
  set_time_limit(120s)
  tab = open_bare()
  drag_through(tab, [(300.0, 400.0), (596.0, 400.0), (600.0, 400.0)])
  expect floor_of(tab)?.strokes.map(it => it.tip()) == [drawing.at(600, 400)]
  tab.click("Mirror")
  set_start_and_spots(tab, (300.0, 400.0), [(900.0, 400.0)])
  expect summary(tab) == "1 of 1 spot will flare at 3.00 s."
}

test "a Straw that's let go on another lights it, and a drag of 5 draws nothing" {
  set_time_limit(120s)
  tab = open_bare()
  tab.click("Straw")
  drag_through(tab, [(600.0, 200.0), (600.0, 600.0)])
  drag_through(tab, [(300.0, 400.0), (594.0, 400.0), (599.0, 400.0)])
  drag_through(tab, [(300.0, 700.0), (305.0, 700.0)])
  expect tab.is_visible("Drag to draw a line.") and floor_of(tab)?.strokes.size == 2
  set_start_and_spots(tab, (300.0, 400.0), [(600.0, 200.0)])
  expect summary(tab) == "1 of 1 spot will flare at 1.50 s."
}

test "a line ends at the nearest whole unit, or on the wall if it's let go off the floor" {
  set_time_limit(120s)
  tab = open_bare()
  drag_through(tab, [(300.0, 100.0), (500.0, 100.0), (502.7, 101.3)])
  drag_through(tab, [(900.0, 400.0), (1197.0, 400.0), (1230.0, 400.0)])
  expect floor_of(tab)?.strokes.map(it => it.tip()) == [drawing.at(503, 101), drawing.at(1200, 400)]
}

test "an interrupted touch draws nothing" {
  set_time_limit(120s)
  tab = open_bare()
  tab.finger_down(css("#floor"), 50.0, 50.0)
  tab.finger_move(css("#floor"), 200.0, 90.0)
  tab.cancel_touch()
  expect tab.is_visible("The floor is bare. Draw something.") and tab.is_disabled("Light it")
}

test "Escape drops a line that's being drawn, and a second finger can't take it over" {
  set_time_limit(120s)
  tab = open_bare()
  tab.point_at(css("#floor"), 50.0, 50.0)
  tab.pointer_down()
  tab.point_at(css("#floor"), 200.0, 50.0)
  tab.press("escape")
  tab.pointer_up()
  expect summary(tab) == "The floor is bare. Draw something."

  tab.finger_down(css("#floor"), 50.0, 50.0)
  tab.finger_down(css("#floor"), 50.0, 200.0, finger: 2)
  tab.finger_move(css("#floor"), 200.0, 200.0, finger: 2)
  tab.finger_up(finger: 2)
  tab.finger_move(css("#floor"), 200.0, 50.0)
  tab.finger_up()
  expect line_count(tab) == 1
  expect tab.color_at(css("#floor"), 120.0, 50.0).a == 255
  expect tab.color_at(css("#floor"), 120.0, 200.0).a == 0
}

test "a drag that leaves the floor goes on along the wall" {
  set_time_limit(120s)
  arch: List<(F64, F64)> = [(300.0, 400.0), (300.0, -40.0), (700.0, -40.0), (700.0, 400.0)]
  tab = open_with([arch], (300.0, 400.0), [(700.0, 400.0)])
  expect line_count(tab) == 1
  expect summary(tab) == "1 of 1 spot will flare at 6.00 s."
}

test "a spot off the lines is refused, and erasing can be undone" {
  set_time_limit(120s)
  tab = open_corner()
  drag_through(tab, [(900.0, 450.0)])
  expect tab.is_visible("Put the spot on a line.")
  use_tool(tab, "Erase", [(500.0, 650.0), (500.0, 750.0)])
  expect tab.count(css(".spots li")) == 2
  tab.click("Undo")
  expect tab.count(css(".spots li")) == 3
}

test "a press reaches 18 pixels from a line, but from 20 to 60 units" {
  set_time_limit(120s)
  (width, height, farthest) =
    each((1280, 800, 425.0), (390, 800, 459.0), (320, 800, 460.0), (1920, 1200, 420.0))
  tab = open_bare(width: width, height: height)
  drag_through(tab, [(100.0, 400.0), (900.0, 400.0)])
  use_tool(tab, "Salamander", [(500.0, farthest + 1.0)])
  expect tab.is_visible("Put the salamander on a line.") and floor_of(tab)?.start is none
  drag_through(tab, [(500.0, farthest)])
  expect floor_of(tab)?.start == drawing.at(500, 400)
}

test "a right click does nothing, and a left one that erases nothing only rewinds" {
  set_time_limit(120s)
  tab = open_with([[(100.0, 400.0), (900.0, 400.0)]], (100.0, 400.0), [(900.0, 400.0)])
  before = floor_of(tab) else panic("the floor wasn't saved")
  tab.click("Erase")
  tab.type("Time", "100")
  tab.point_at(css("#floor"), 500.0 * scale(tab), 400.0 * scale(tab))
  tab.right_click(css("#floor"))
  expect floor_of(tab) == before and tab.texts(css(".clock")) == ["1.00 s / 6.50 s"]
  drag_through(tab, [(600.0, 700.0)])
  expect floor_of(tab) == before and tab.texts(css(".clock")) == ["0.00 s / 6.50 s"]
  tab.click("Undo")
  expect floor_of(tab) == Sketch { ..before, spots: [] }
}

fn open_candle_to_mark(width: Int) -> BrowserTab {
  tab = open_bare(width: width)
  drag_through(tab, candle)
  tab.click("Spots")
  tab
}

// Taps the floor, and gives the x of each spot that it then has.
fn tap(tab: BrowserTab, x: F64, y: F64) -> List<Int>? {
  tab.finger_down(css("#floor"), x * scale(tab), y * scale(tab))
  tab.finger_up()
  floor_of(tab)?.spots.map(spot => spot.x)
}

test "on a phone, each side of a candle takes a spot, and a tap removes the one on its own side" {
  set_time_limit(120s)
  tab = open_candle_to_mark(390)
  expect tap(tab, 400.0, 450.0) == [400] and tap(tab, 420.0, 500.0) == [400, 420]
  expect tap(tab, 400.0, 480.0) == [420]
}

test "in a wide window, so do clicks that are side by side" {
  set_time_limit(120s)
  tab = open_candle_to_mark(1280)
  for x in [400.0, 420.0] { drag_through(tab, [(x, 450.0)]) }
  expect floor_of(tab)?.spots.map(spot => spot.x) == [400, 420]
  drag_through(tab, [(420.0, 465.0)])
  expect floor_of(tab)?.spots.map(spot => spot.x) == [400]
}

test "a press on another line removes a spot if it's inside the ring, as that's painted" {
  set_time_limit(120s)

  // The ring reaches 12.2 units in the wide window, and 22.75 on the phone.
  (width, y, spots) =
    each((1280, 400, 0), (1280, 392, 0), (1280, 391, 2), (390, 382, 0), (390, 381, 2))
  tab = open_bare(width: width)
  for level in [F64(y), 404.0] { drag_through(tab, [(100.0, level), (900.0, level)]) }
  use_tool(tab, "Spots", [(500.0, 404.0)])
  expect floor_of(tab)?.spots == [drawing.at(500, 404)]
  drag_through(tab, [(500.0, F64(y))])
  expect floor_of(tab)?.spots.size == spots
}

test "if the window shrinks during a press, its reach stays, but a ring counts as it's now painted" {
  set_time_limit(120s)

  // The reach is 25 units in the wide window, and the ring grows from 12.2 to 22.75.
  (y, spots) = each((384.0, 0), (358.0, 1))
  tab = open_bare()
  for level in [384.0, 404.0] { drag_through(tab, [(100.0, level), (900.0, level)]) }
  use_tool(tab, "Spots", [(500.0, 404.0)])
  tab.point_at(css("#floor"), 500.0 * scale(tab), y * scale(tab))
  tab.pointer_down()
  tab.resize(390, 800)
  tab.point_at(css("#floor"), 500.0 * scale(tab), y * scale(tab))
  tab.pointer_up()
  expect floor_of(tab)?.spots.size == spots
}
