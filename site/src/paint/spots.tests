// Reads the rings and labels back from the canvas.
import math { tau }
import test_tabs { BrowserTab, TestColor, css, open_tab }
import ../helpers { floor_of, is_like, open_tee, open_with, scale }
import ../labels { labels_for }
import ../labels/shapes { Pill }
import ../rules/page_scale { pixel_for }
import ../rules/patterns { Pattern }
import ../rules/weave { weave }

with test_tabs

const gold = TestColor { r: 0xff, g: 0xe2, b: 0xa0, a: 255 }
const blue = TestColor { r: 0x8f, g: 0xd0, b: 0xff, a: 255 }

test "a spot's ring is a thin gold line, about 11 units from its middle" {
  set_time_limit(120s)
  tab = open_with([[(100.0, 400.0), (900.0, 400.0)]], (100.0, 400.0), [(500.0, 400.0)])
  unit = scale(tab)
  colors = [409.0, 411.0, 414.0].map(y => tab.color_at(css("#floor"), 500.0 * unit, y * unit))
  expect colors[1].a > 200 and is_like(TestColor { ..colors[1], a: 255 }, gold)

  // To each side of it there's only the line's faint, orange glow.
  expect [colors[0], colors[2]].all(color => 0 < color.a < 40 and color.g < 150)
}

fn floor_pixels(tab: BrowserTab) -> Int {
  tab.bounding_box(css("#floor")).width.round().to_int_clamped()
}

// The labels that the tab's floor should have.
fn labels_in(tab: BrowserTab) -> List<Label> {
  sketch = floor_of(tab) else Pattern.cake.sketch()
  show =
    Show(weave(sketch.strokes), sketch.start, sketch.spots, tab.is_checked("Tune the thickness"))
  labels_for(show, pixel_for(floor_pixels(tab)))
}

// The places are in the labels' pixels.
fn colors_at(tab: BrowserTab, places: [Vector]) -> List<TestColor> {
  width = floor_pixels(tab)
  zoom = pixel_for(width) * F64(width) / 1200.0
  places.map(place => tab.color_at(css("#floor"), place.x * zoom, place.y * zoom))
}

// Places all round a pill, this far from its middle line.
fn outline(pill: Pill, radius: F64) -> List<Vector> {
  List.filled_by(8, i => {
    way = Vector.at_angle((F64(i) + 0.5) * tau / 8.0)
    pill.center
      + way * radius
      + Vector { x: if way.x < 0.0 { -pill.half } else { pill.half }, y: 0.0 }
  })
}

fn is_ink(color: TestColor) -> Bool { color.a == 255 and color.g < 140 }

// Whether there's ink at each pixel across the label, this far below its middle.
fn ink_across(tab: BrowserTab, pill: Pill, below: F64) -> List<Bool> {
  half_width = pill.half + 5.0
  places = List.filled_by(
    (2.0 * half_width).to_int_clamped(0, 100),
    i => pill.center + Vector { x: F64(i) - half_width, y: below },
  )
  colors_at(tab, places).map(is_ink)
}

// It has writing on it, its rim is all of its color, and that color ends there.
fn is_whole(tab: BrowserTab, label: Label) -> Bool {
  color = if label.text.size == 1 { gold } else { blue }
  colors_at(tab, outline(label.pill, 7.5)).all(it => is_like(it, color))
    and colors_at(tab, outline(label.pill, 11.0)).count(it => is_like(it, color)) == 0
    and ink_across(tab, label.pill, 0.0).has(true)
}

test "each label has the number and the verdict that the panel gives its spot" {
  set_time_limit(120s)
  tab = open_tee()
  expect tab.texts(css(".summary, .spots li")) == [
    "2 of 5 spots will flare at 0.30 s.",
    "In time (0.30 s as drawn)",
    "In time (0.30 s as drawn)",
    "2.70 s late. No thickness brings it into time with the rest.",
    "0.30 s early. No thickness brings it into time with the rest.",
    "Unlit. No line joins it to the salamander.",
  ]
  labels = labels_in(tab)
  expect labels.map(label => label.text) == ["1", "2", "3 late", "4 early", "5 unlit"]
  for label in labels { expect is_whole(tab, label) }

  // That's what was written too: only "early" hangs below the line, and a 1 isn't hollow like a 0.
  expect labels.map(label => ink_across(tab, label.pill, 5.8).has(true))
    == [false, false, false, true, false]
  ink = ink_across(tab, labels[0].pill, 0.0)
  expect (ink.find(true) is some(first)) and not ink[first..first + ink.count(it => it)].has(false)
}

// Four spots along one line, which flare at 2.5, 2.75, 3 and 3.3 s.
fn open_row() -> BrowserTab {
  spots = [600.0, 650.0, 700.0, 760.0].map(x => (x, 400.0))
  open_with([[(100.0, 400.0), (1100.0, 400.0)]], (100.0, 400.0), spots)
}

fn readable(tab: BrowserTab) -> List<Text> {
  labels_in(tab).filter(label => is_whole(tab, label)).map(label => label.text)
}

test "the labels of four spots along one line are each whole" {
  set_time_limit(120s)
  tab = open_row()
  expect tab.texts(css(".summary")) == ["1 of 4 spots will flare at 3.30 s."]
  expect tab.texts(css(".spots .astray")).map(it => it.first_bytes(12))
    == ["0.80 s early", "0.55 s early", "0.30 s early"]
  expect readable(tab) == ["1 early", "2 early", "3 early", "4"]
}

test "on a phone, the labels of the cake's candles are each whole" {
  set_time_limit(120s)
  tab = open_tab("/")
  tab.resize(390, 800)
  tab.click("Birthday cake")
  tab.click("Tune the thickness")
  expect readable(tab) == ["1 early", "2 early", "3 early", "4 early", "5"]
}

// Eight spots close together in the top left corner, on a phone.
fn open_crowd() -> BrowserTab {
  spots = List.filled_by(8, i => (20.0 + 40.0 * F64(i), 20.0))
  tab = open_with([[(20.0, 20.0), (400.0, 20.0)]], (400.0, 20.0), spots)
  tab.resize(390, 800)
  tab
}

test "on a phone, the labels of eight close spots in a corner are each whole" {
  set_time_limit(120s)
  tab = open_crowd()
  expect tab.texts(css(".summary")) == ["1 of 8 spots will flare at 1.90 s."]
  expect readable(tab)
    == ["1", "2 early", "3 early", "4 early", "5 early", "6 early", "7 early", "8 early"]
}

// The colors along the part of a label's pointer that's out in the open, and this far to its side.
fn along_pointer(tab: BrowserTab, label: Label, aside: F64 = 0.0) -> List<TestColor> {
  pointer = label.pointer() else panic("the label hasn't moved")
  way = pointer.to - pointer.from
  ahead = way / way.x.hypot(way.y)
  start = pointer.from + Vector { x: ahead.y, y: -ahead.x } * aside
  colors_at(tab, List.filled_by(10, i => start + ahead * F64(i + 1)))
}

fn is_dash(color: TestColor) -> Bool { color.a > 128 and min(color.r, color.b) > 160 }

test "a label that has moved is tied to its spot by thin dashes" {
  set_time_limit(120s)
  tab = open_row()
  second = labels_in(tab)[1]
  expect along_pointer(tab, second).any(is_dash)
  expect along_pointer(tab, second).any(color => color.a > 128 and color.r < 100)
  for aside in [-2.0, 2.0] {
    expect along_pointer(tab, second, aside: aside).all(color => color.a < 64)
  }
}

// A label is solid all over, and a flare's rays have gaps between them.
fn is_left_out(tab: BrowserTab, label: Label) -> Bool {
  places = [2.5, 5.0, 7.5].flat_map(radius => outline(label.pill, radius))
  colors_at(tab, places).any(color => color.a < 255)
    and not ink_across(tab, label.pill, 0.0).has(true)
}

test "the cake's labels are left out while its candles flare" {
  set_time_limit(120s)
  tab = open_tab("/")
  tab.type("Time", "600")
  expect labels_in(tab).map(label => is_left_out(tab, label)) == List.filled(5, true)
}

test "one spot's flare leaves its neighbors' labels as they were, and its own comes back" {
  set_time_limit(120s)
  tab = open_row()
  tab.type("Time", "260")
  expect readable(tab) == ["2 early", "3 early", "4"]
  expect is_left_out(tab, labels_in(tab)[0])
  tab.press_in("Time", "end")
  expect tab.is_visible("Light again")
  expect readable(tab) == ["1 early", "2 early", "3 early", "4"]
}

test "all through the show, a label is whole and in its place, or left out for its own flare" {
  set_time_limit(120s)
  tab = open_row()
  labels = labels_in(tab)

  // In hundredths of a second. Each flare lasts 240 of them.
  flares = [250, 275, 300, 330]
  for notch in flares.flat_map(lit => [0, 1, 120, 239, 240].map(age => lit + age)) {
    tab.type("Time", "{notch}")
    for i, label in labels {
      is_flaring = flares[i] < notch < flares[i] + 240
      expect if is_flaring { is_left_out(tab, label) } else { is_whole(tab, label) }
    }
  }
}

test "a pointer is left out along with its label" {
  set_time_limit(120s)
  tab = open_row()
  second = labels_in(tab)[1]
  tab.type("Time", "514")
  expect not along_pointer(tab, second).any(is_dash)
  tab.type("Time", "515")
  expect along_pointer(tab, second).any(is_dash)
}

test "a line or a sweep that's under way doesn't hide a label" {
  set_time_limit(120s)
  tab = open_row()
  tab.click(each("Branch", "Erase"))
  tab.point_at(css("#floor"), 500.0 * scale(tab), 368.0 * scale(tab))
  tab.pointer_down()
  tab.point_at(css("#floor"), 900.0 * scale(tab), 368.0 * scale(tab))
  expect readable(tab) == ["1 early", "2 early", "3 early", "4"]
}
