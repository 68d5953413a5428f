// What presses and drags do, from the pointer to the floor.
import test_tabs { BrowserTab, css, open_tab }
import ./helpers {
  drag_through, floor_of, open_bare, scale, set_start_and_spots, summary, use_tool,
}
import ./rules/helpers as drawing

with test_tabs

test "a line that's let go in the middle of the floor meets its reflection" {
  set_time_limit(120s)
  tab = open_bare()
  drag_through(tab, [(300.0, 400.0), (596.0, 400.0), (600.0, 400.0)])
  expect floor_of(tab)?.strokes.map(it => it.tip()) == [drawing.at(600, 400)]
  tab.click("Mirror")
  set_start_and_spots(tab, (300.0, 400.0), [(900.0, 400.0)])
  expect summary(tab) == "1 of 1 spot will flare at 3.00 s."
}

test "a Straw that's let go on another lights it, and a drag of 5 draws nothing" {
  set_time_limit(120s)
  tab = open_bare()
  tab.click("Straw")
  drag_through(tab, [(600.0, 200.0), (600.0, 600.0)])
  drag_through(tab, [(300.0, 400.0), (594.0, 400.0), (599.0, 400.0)])
  drag_through(tab, [(300.0, 700.0), (305.0, 700.0)])
  expect tab.is_visible("Drag to draw a line.") and floor_of(tab)?.strokes.size == 2
  set_start_and_spots(tab, (300.0, 400.0), [(600.0, 200.0)])
  expect summary(tab) == "1 of 1 spot will flare at 1.50 s."
}

test "a line ends at the nearest whole unit, or on the wall if it's let go off the floor" {
  set_time_limit(120s)
  tab = open_bare()
  drag_through(tab, [(300.0, 100.0), (500.0, 100.0), (502.7, 101.3)])
  drag_through(tab, [(900.0, 400.0), (1197.0, 400.0), (1230.0, 400.0)])
  expect floor_of(tab)?.strokes.map(it => it.tip()) == [drawing.at(503, 101), drawing.at(1200, 400)]
}

fn open_candle(width: Int) -> BrowserTab {
  tab = open_bare(width: width)
  drag_through(tab, [(400.0, 597.0), (400.0, 300.0), (420.0, 300.0), (420.0, 597.0)])
  tab.click("Spots")
  tab
}

// Taps the floor, and gives the x of each spot that it then has.
fn tap(tab: BrowserTab, x: F64, y: F64) -> List<Int>? {
  tab.finger_down(css("#floor"), x * scale(tab), y * scale(tab))
  tab.finger_up()
  floor_of(tab)?.spots.map(spot => spot.x)
}

test "on a phone, each side of a candle takes a spot, and a tap removes the one on its own side" {
  set_time_limit(120s)
  tab = open_candle(390)
  expect tap(tab, 400.0, 450.0) == [400] and tap(tab, 420.0, 500.0) == [400, 420]
  expect tap(tab, 400.0, 480.0) == [420]
}

test "in a wide window, so do clicks that are side by side" {
  set_time_limit(120s)
  tab = open_candle(1280)
  for x in [400.0, 420.0] { drag_through(tab, [(x, 450.0)]) }
  expect floor_of(tab)?.spots.map(spot => spot.x) == [400, 420]
  drag_through(tab, [(420.0, 465.0)])
  expect floor_of(tab)?.spots.map(spot => spot.x) == [400]
}

test "a press on another line removes a spot if it's inside the ring, as that's painted" {
  set_time_limit(120s)

  // The ring reaches 12.2 units in the wide window, and 22.75 on the phone.
  (width, y, spots) =
    each((1280, 400, 0), (1280, 392, 0), (1280, 391, 2), (390, 382, 0), (390, 381, 2))
  tab = open_bare(width: width)
  for level in [F64(y), 404.0] { drag_through(tab, [(100.0, level), (900.0, level)]) }
  use_tool(tab, "Spots", [(500.0, 404.0)])
  expect floor_of(tab)?.spots == [drawing.at(500, 404)]
  drag_through(tab, [(500.0, F64(y))])
  expect floor_of(tab)?.spots.size == spots
}
