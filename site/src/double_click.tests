// A double click in a box or a question does what one click does.
import test_tabs { BrowserTab, css, open_tab, wait }
import ./helpers { address_of, floor_of, in_question, open_saved, open_with, shelf_names, summary }
import ./rules/helpers as drawing
import ./rules/patterns { Pattern }
import ./rules/sketch { Sketch }
import ./rules/stroke { Thickness }

with test_tabs

// It presses whatever is under the pointer.
fn click_here(tab: BrowserTab) {
  tab.pointer_down()
  tab.pointer_up()
}

fn click_twice(tab: BrowserTab, target: Str, gap: Duration) {
  tab.hover(target)
  click_here(tab)
  wait(gap)
  click_here(tab)
  wait(1s)
}

const hairpin_summary = "1 of 1 spot will flare at 10.20 s."
const bare_summary = "The floor is bare. Draw something."

// A line runs behind the buttons of each box, and the eraser is chosen.
fn open_hairpin() -> BrowserTab {
  corners = [(100.0, 440.0), (1100.0, 440.0), (1100.0, 480.0), (100.0, 480.0)]
  tab = open_with([corners], corners[0], [corners[3]])
  tab.click("Erase")
  tab
}

test "a double click in a box erases nothing, and does its job once" {
  set_time_limit(120s)
  gap = each(50ms, 150ms, 300ms)
  tab = open_hairpin()
  tab.click("Keep")
  click_twice(tab, "Cancel", gap)
  expect tab.count(css("dialog")) == 0 and summary(tab) == hairpin_summary

  tab.click("Keep")
  tab.type("Name", "A")
  click_twice(tab, "Keep it", gap)
  expect shelf_names(tab) == ["A"] and summary(tab) == hairpin_summary

  tab.click("Keep")
  tab.type("Name", "A")
  click_twice(tab, "Keep it", gap)
  expect tab.is_visible("Replace “A”?")
  click_twice(tab, in_question("Replace"), gap)
  expect tab.count(css("dialog")) == 0
  expect shelf_names(tab) == ["A"] and summary(tab) == hairpin_summary

  tab.click("Remove")
  click_twice(tab, in_question("Remove"), gap)
  expect shelf_names(tab).is_empty() and summary(tab) == hairpin_summary
}

test "a second after a box has closed, a click where its button was erases the line" {
  set_time_limit(120s)
  tab = open_hairpin()
  tab.click("Keep")
  click_twice(tab, "Cancel", 1s)
  expect summary(tab) == bare_summary
}

test "a double click on Cancel marks no spot" {
  set_time_limit(120s)
  tab = open_tab("/")
  for button in ["Rosette tart", "Spots", "Keep"] { tab.click(button) }
  click_twice(tab, "Cancel", 150ms)
  expect summary(tab) == "6 of 6 spots will flare at 3.90 s."
}

test "a double click on Keep it doesn't move the salamander" {
  set_time_limit(120s)
  tab = open_tab("/")
  tab.resize(1920, 1000)
  for button in ["Rosette tart", "Salamander", "Keep"] { tab.click(button) }
  tab.type("Name", "Tart")
  click_twice(tab, "Keep it", 150ms)
  expect shelf_names(tab) == ["Tart"] and floor_of(tab) == Pattern.tart.sketch()
}

// The eraser takes a line wherever it's pressed on this floor.
fn hatching(thickness: Thickness) -> Sketch {
  Sketch {
    strokes: List.filled_by(
      41,
      i => drawing.line([(0, 20 * i), (1200, 20 * i)], thickness: thickness),
    ),
  }
}

// It touches whatever is at this place in the window. A box's backdrop counts as part of the box.
fn tap_at(tab: BrowserTab, x: F64, y: F64) {
  top = css(["dialog.confirm", "dialog"].first_where(it => tab.count(css(it)) > 0) else "html")
  box = tab.bounding_box(top)
  tab.finger_down(top, x - box.x, y - box.y)
  tab.finger_up()
}

// Presses a button twice, and says whether the second press left all as the first had. A finger
// doesn't come down in quite the same place.
fn counts_once(tab: BrowserTab, button: Str, is_finger: Bool) -> Bool {
  tab.hover(button)
  box = tab.bounding_box(button)
  (x, y) = (box.x + box.width / 2.0, box.y + box.height / 2.0)
  if is_finger { tab.tap(button) } else { click_here(tab) }
  wait(300ms)
  after_one = (tab.screen(), floor_of(tab), tab.stored(:unsent, "show/A"))
  if is_finger { tap_at(tab, x + 8.0, y - 8.0) } else { click_here(tab) }
  is_same = (tab.screen(), floor_of(tab), tab.stored(:unsent, "show/A")) == after_one
  wait(1s)
  is_same
}

test "on any button of a box or a question, a second click or tap changes nothing at all" {
  set_time_limit(120s)
  (width, height, is_finger) = each((1280, 800, false), (390, 800, true), (844, 390, true))
  tab = open_saved(hatching(5))
  tab.resize(width, height)
  for button in ["Erase", "Keep"] { tab.click(button) }
  expect counts_once(tab, "Keep it", is_finger) and tab.is_visible("Give it a name.")
  expect counts_once(tab, "Cancel", is_finger) and tab.count(css("dialog")) == 0
  tab.click("Keep")
  tab.type("Name", "A")
  expect counts_once(tab, "Keep it", is_finger) and shelf_names(tab) == ["A"]
  tab.click("Keep")
  tab.type("Name", "A")
  for (button, boxes) in [("Cancel", 1), ("Replace", 0)] {
    expect counts_once(tab, "Keep it", is_finger) and tab.is_visible("Replace “A”?")
    expect counts_once(tab, in_question(button), is_finger) and tab.count(css("dialog")) == boxes
  }

  for (button, shows) in [("Cancel", 1), ("Remove", 0)] {
    tab.click("Remove")
    expect counts_once(tab, in_question(button), is_finger) and shelf_names(tab).size == shows
  }

  tab.visit(address_of(drawing.named("Straws", hatching(3))))
  for (button, floor) in [("Cancel", hatching(5)), ("Replace", hatching(3))] {
    tab.click("Edit a copy")
    expect counts_once(tab, in_question(button), is_finger) and floor_of(tab) == floor
  }
}

test "nor does a second tap move the timeline, though the finger slips" {
  set_time_limit(120s)
  tab = open_tab("/")
  tab.resize(390, 800)
  tab.click("Keep")
  (cancel, timeline) = (tab.bounding_box("Cancel"), tab.bounding_box(css(".timeline input")))
  tab.press("escape")
  tab.scroll_by(css(".shelf"), 0.0, timeline.y - cancel.y)
  wait(1s)
  tab.press("enter")
  tab.tap("Cancel")
  expect tab.bounding_box("Time").overlaps(cancel)
  x = cancel.x + cancel.width / 2.0 - timeline.x
  tab.finger_down("Time", x, timeline.height / 2.0)
  tab.finger_move("Time", x + 20.0, timeline.height / 2.0)
  tab.finger_up()
  expect tab.value("Time") == "0"
}

test "nor does it on the Dismiss of a message that lies over the floor" {
  set_time_limit(120s)
  tab = open_saved(hatching(5))
  tab.resize(640, 560)
  for button in ["Erase", "Mirror"] { tab.click(button) }
  expect tab.bounding_box("Dismiss").overlaps(tab.bounding_box(css("#floor")))
  expect counts_once(tab, "Dismiss", false) and tab.count(css(".toast")) == 0

  tab.set_storage_full(true)
  tab.click("Clear the floor")
  tab.click("Draw")
  expect tab.bounding_box("Dismiss").overlaps(tab.bounding_box(css("#floor")))
  expect counts_once(tab, "Dismiss", false)
}

test "nor does it outside a box, where the first click closes the box" {
  set_time_limit(120s)
  tab = open_saved(hatching(5))
  for button in ["Erase", "Keep"] { tab.click(button) }
  tab.point_at(css("dialog"), -100.0, 0.0)
  click_here(tab)
  wait(300ms)
  click_here(tab)
  expect tab.count(css("dialog")) == 0 and floor_of(tab) == hatching(5)
}

test "a press somewhere else, or a key, works at once" {
  set_time_limit(120s)
  tab = open_saved(hatching(5))
  for button in ["Erase", "Keep"] { tab.click(button) }
  cancel = tab.bounding_box("Cancel")
  tab.click("Cancel")
  tap_at(tab, cancel.x + cancel.width / 2.0 - 30.0, cancel.y + cancel.height / 2.0)
  expect floor_of(tab) != hatching(5)

  tab.click("Keep")
  tab.double_click("Cancel")
  tab.press("enter")
  expect tab.is_visible("Keep this show")
}
