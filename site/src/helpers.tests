import test_tabs { BrowserTab, css, open_tab }

pub fn scale(tab: BrowserTab) -> F64 { tab.bounding_box(css("#floor")).width / 1200.0 }

pub fn drag_through(tab: BrowserTab, places: [(F64, F64)]) {
  for i, place in places {
    tab.point_at(css("#floor"), place.0 * scale(tab), place.1 * scale(tab))
    if i == 0 { tab.pointer_down() }
  }

  tab.pointer_up()
}

// Arms of 100 and 400 leave the salamander, and a third line touches neither. Each has a spot.
pub fn open_corner() -> BrowserTab {
  tab = open_tab("/")
  tab.click("Clear the floor")
  drag_through(tab, [(300.0, 300.0), (300.0, 200.0), (700.0, 200.0)])
  drag_through(tab, [(300.0, 700.0), (700.0, 700.0)])
  tab.click("Salamander")
  drag_through(tab, [(300.0, 200.0)])
  tab.click("Spots")
  for place in [(300.0, 300.0), (700.0, 200.0), (700.0, 700.0)] { drag_through(tab, [place]) }
  tab
}
