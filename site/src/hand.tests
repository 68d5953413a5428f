// What presses and drags do, from the pointer to the floor.
import test_tabs { BrowserTab, open_tab }
import ./helpers { drag_through, floor_of, summary }
import ./rules/helpers as drawing

with test_tabs

fn open_bare() -> BrowserTab {
  tab = open_tab("/")
  tab.click("Clear the floor")
  tab
}

fn set_start_and_spot(tab: BrowserTab, start: (F64, F64), spot: (F64, F64)) {
  tab.click("Salamander")
  drag_through(tab, [start])
  tab.click("Spots")
  drag_through(tab, [spot])
}

test "a line that's let go in the middle of the floor meets its reflection" {
  set_time_limit(120s)
  tab = open_bare()
  drag_through(tab, [(300.0, 400.0), (596.0, 400.0), (600.0, 400.0)])
  expect floor_of(tab)?.strokes.map(it => it.tip()) == [drawing.at(600, 400)]
  tab.click("Mirror")
  set_start_and_spot(tab, (300.0, 400.0), (900.0, 400.0))
  expect summary(tab) == "1 of 1 spot will flare at 3.00 s."
}

test "a Straw that's let go on another lights it, and a drag of 5 draws nothing" {
  set_time_limit(120s)
  tab = open_bare()
  tab.click("Straw")
  drag_through(tab, [(600.0, 200.0), (600.0, 600.0)])
  drag_through(tab, [(300.0, 400.0), (594.0, 400.0), (599.0, 400.0)])
  drag_through(tab, [(300.0, 700.0), (305.0, 700.0)])
  expect tab.is_visible("Drag to draw a line.") and floor_of(tab)?.strokes.size == 2
  set_start_and_spot(tab, (300.0, 400.0), (600.0, 200.0))
  expect summary(tab) == "1 of 1 spot will flare at 1.50 s."
}

test "a line ends at the nearest whole unit, or on the wall if it's let go off the floor" {
  set_time_limit(120s)
  tab = open_bare()
  drag_through(tab, [(300.0, 100.0), (500.0, 100.0), (502.7, 101.3)])
  drag_through(tab, [(900.0, 400.0), (1197.0, 400.0), (1230.0, 400.0)])
  expect floor_of(tab)?.strokes.map(it => it.tip()) == [drawing.at(503, 101), drawing.at(1200, 400)]
}
