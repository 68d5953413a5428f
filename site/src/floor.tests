// What the canvas shows at each moment. It's clear wherever nothing is painted.
import math { tau }
import test_tabs { BrowserTab, TestColor, css, open_tab, wait }
import ./helpers {
  drag_through, is_like, open_bare, open_corner, open_tee, open_with, scale, use_tool,
}

with test_tabs

// The colors at even steps along a level line, in the floor's units.
fn row(tab: BrowserTab, y: Int, from: Int, to: Int, step: Int) -> List<TestColor> {
  unit = scale(tab)
  List.filled_by(
    (to - from) / step + 1,
    i => tab.color_at(css("#floor"), F64(from + i * step) * unit, F64(y) * unit),
  )
}

fn opacity(tab: BrowserTab, x: Int, y: Int) -> Int { row(tab, y, x, x, 1)[0].a }
fn is_clear(colors: [TestColor]) -> Bool { colors.all(color => color.a == 0) }

// The air just outside the glow of a line at 400. Sparks are small and few, so it takes several
// rows.
fn band(tab: BrowserTab, from: Int) -> List<TestColor> {
  [364, 370, 376, 382, 418, 424].flat_map(y => row(tab, y, from, from + 150, 2))
}

test "a flame leaves sparks behind it, and none ahead, and they die out" {
  set_time_limit(120s)
  tab = open_bare()
  tab.click("Straw")
  drag_through(tab, [(200.0, 400.0), (1100.0, 400.0)])
  use_tool(tab, "Salamander", [(200.0, 400.0)])

  // The flame is at 700, and its glow reaches neither band.
  tab.type("Time", "150")
  expect band(tab, 450).any(color => color.a > 60 and color.r > 200)
  expect is_clear(band(tab, 800))
  tab.type("Time", "240")
  expect is_clear(band(tab, 450))
}

test "spots flare together at the finale and then fade, and an unlit one never does" {
  set_time_limit(120s)
  tab = open_corner()

  // These are 120 from a spot and from every line, so only a flare's glow reaches them.
  tab.type("Time", "100")
  expect opacity(tab, 300, 420) == 0 and opacity(tab, 820, 200) == 0
  tab.type("Time", "101")
  expect opacity(tab, 300, 420) > 15 and opacity(tab, 820, 200) > 15
  expect opacity(tab, 820, 700) == 0

  // By now its rays have flown this far, and they're much brighter than its glow.
  tab.type("Time", "160")
  expect row(tab, 110, 630, 770, 2).any(color => color.a > 200)
  tab.type("Time", "350")
  expect opacity(tab, 300, 420) == 0 and opacity(tab, 820, 200) == 0
  expect is_clear(row(tab, 110, 630, 770, 2))
}

test "without tuning, each spot flares when its own flame comes" {
  set_time_limit(120s)
  tab = open_corner()
  tab.click("Tune the thickness")
  tab.type("Time", "51")
  expect opacity(tab, 300, 420) > 15 and opacity(tab, 820, 200) == 0
  tab.type("Time", "200")
  expect opacity(tab, 820, 200) == 0
  tab.type("Time", "201")
  expect opacity(tab, 820, 200) > 15
}

// Rows that run through the embers, the sparks, the salamander, a flare and the island.
fn picture(tab: BrowserTab) -> List<TestColor> {
  [200, 300, 700].flat_map(y => row(tab, y, 200, 800, 20)) + row(tab, 190, 300, 700, 2)
}

test "a moment looks the same however it's reached" {
  set_time_limit(120s)
  notch = each(0, 60, 140)
  tab = open_corner()
  tab.set_frame_rate(5)
  tab.type("Time", "{notch}")
  first = picture(tab)
  tab.type("Time", "300")
  expect picture(tab) != first
  tab.type("Time", "{notch}")
  expect picture(tab) == first

  tab.type("Time", "0")
  tab.click("Light it")
  wait(5s)
  expect tab.is_visible("Light again")
  tab.type("Time", "{notch}")
  expect picture(tab) == first
}

// The first painting is the only one with a fresh pen, so this sees a setting that's left behind.
test "rewinding shows just what the page opened with" {
  set_time_limit(120s)
  tab = open_tab("/")
  first = row(tab, 530, 300, 940, 10)
  tab.type("Time", "300")
  expect row(tab, 530, 300, 940, 10) != first
  tab.click("Rewind")
  expect row(tab, 530, 300, 940, 10) == first
}

fn is_skin(tab: BrowserTab, x: Int, y: Int) -> Bool {
  is_like(row(tab, y, x, x, 1)[0], TestColor { r: 0xf0, g: 0x55, b: 0x2a, a: 255 })
}

// Its snout is just behind the place, to each side, and none of it is ahead. It's turned clockwise
// from facing right.
fn has_nose_at(tab: BrowserTab, x: Int, y: Int, degrees: Int) -> Bool {
  [-3, 3].all(
    side => is_skin_from(tab, x, y, degrees, -6, side)
      and not is_skin_from(tab, x, y, degrees, 2, 2 * side)
  ) and not is_skin_from(tab, x, y, degrees, 6, 0)
}

fn is_skin_from(tab: BrowserTab, x: Int, y: Int, degrees: Int, ahead: Int, aside: Int) -> Bool {
  angle = F64(degrees) * tau / 360.0
  across = F64(ahead) * angle.cos() - F64(aside) * angle.sin()
  down = F64(ahead) * angle.sin() + F64(aside) * angle.cos()
  is_skin(tab, x + across.round().to_int_clamped(), y + down.round().to_int_clamped())
}

test "the salamander's nose is where the fire starts" {
  set_time_limit(120s)
  expect has_nose_at(open_corner(), 300, 200, 0)
  expect has_nose_at(open_tee(), 600, 100, 45)
}

test "that's so too where it turns its tail away from a wall" {
  set_time_limit(120s)
  (x, y, degrees) = each((100, 400, -50), (600, 780, 25), (100, 780, 50))
  start = (F64(x), F64(y))
  expect has_nose_at(open_with([[start, (900.0, 600.0)]], start, []), x, y, degrees)
}

test "near the left wall, the salamander is on the floor and off its line" {
  set_time_limit(120s)
  tab = open_with([[(120.0, 600.0), (900.0, 600.0)]], (120.0, 600.0), [])
  expect has_nose_at(tab, 120, 600, -30)
  kindling = row(tab, 600, 800, 800, 1)[0]
  expect kindling.a == 255 and row(tab, 600, 160, 300, 2).all(color => is_like(color, kindling))

  // Only its glow reaches the wall.
  expect List.filled_by(140, i => 460 + 2 * i).all(y => opacity(tab, 0, y) < 100)
}

// Takes the eraser along the floor's middle, and doesn't let go.
fn begin_sweep(tab: BrowserTab) {
  tab.click("Erase")
  tab.point_at(css("#floor"), 100.0 * scale(tab), 400.0 * scale(tab))
  tab.pointer_down()
  tab.point_at(css("#floor"), 1100.0 * scale(tab), 400.0 * scale(tab))
}

test "on a phone, the eraser's trail covers the line that it takes" {
  set_time_limit(120s)
  tab = open_bare(width: 390)
  drag_through(tab, [(600.0, 424.0), (800.0, 424.0)])
  begin_sweep(tab)
  expect opacity(tab, 300, 424) > 0
  tab.pointer_up()
  expect tab.is_visible("The floor is bare. Draw something.")
}

test "in any window, the eraser takes just the lines that its trail covers" {
  set_time_limit(120s)
  tab = open_bare(width: each(390, 560, 1280, 1800), height: 1200)
  ends = [(400, 407), (550, 385), (700, 424), (850, 365)]
  for (x, y) in ends { drag_through(tab, [(F64(x), F64(y)), (F64(x + 80), F64(y))]) }
  begin_sweep(tab)
  covered = ends.map(((_, y)) => opacity(tab, 200, y) > 0)
  tab.pointer_up()
  expect covered.has(true) and covered.has(false)
  expect ends.map(((x, y)) => opacity(tab, x + 40, y) == 0) == covered
}

test "the eraser shows what it covers before it has moved" {
  set_time_limit(120s)
  tab = open_tab("/")
  tab.click("Erase")
  tab.point_at(css("#floor"), 100.0 * scale(tab), 100.0 * scale(tab))
  tab.pointer_down()
  expect opacity(tab, 100, 108) > 0 and opacity(tab, 100, 116) == 0
}
