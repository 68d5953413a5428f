// A double click in a box or a question does what one click does.
import test_tabs { BrowserTab, css, open_tab, wait }
import ./helpers { answer, floor_of, keep_as, open_with, shelf_names, summary }
import ./rules/patterns { Pattern }

with test_tabs

// It presses whatever is under the pointer.
fn click_here(tab: BrowserTab) {
  tab.pointer_down()
  tab.pointer_up()
}

fn click_twice(tab: BrowserTab, target: Str, gap: Duration) {
  tab.hover(target)
  click_here(tab)
  wait(gap)
  click_here(tab)
  wait(1s)
}

fn in_question(button: Str) -> Text { css("dialog.confirm button", text: button) }

const hairpin_summary = "1 of 1 spot will flare at 10.20 s."
const bare_summary = "The floor is bare. Draw something."

// A line runs behind the buttons of each box, and the eraser is chosen.
fn open_hairpin() -> BrowserTab {
  corners = [(100.0, 440.0), (1100.0, 440.0), (1100.0, 480.0), (100.0, 480.0)]
  tab = open_with([corners], corners[0], [corners[3]])
  tab.click("Erase")
  tab
}

test "a double click in a box erases nothing, and does its job once" {
  set_time_limit(120s)
  gap = each(50ms, 150ms, 300ms)
  tab = open_hairpin()
  tab.click("Keep")
  click_twice(tab, "Cancel", gap)
  expect tab.count(css("dialog")) == 0 and summary(tab) == hairpin_summary

  tab.click("Keep")
  tab.type("Name", "A")
  click_twice(tab, "Keep it", gap)
  expect shelf_names(tab) == ["A"] and summary(tab) == hairpin_summary

  tab.click("Keep")
  tab.type("Name", "A")
  click_twice(tab, "Keep it", gap)
  expect tab.is_visible("Replace “A”?")
  click_twice(tab, in_question("Replace"), gap)
  expect tab.count(css("dialog")) == 0
  expect shelf_names(tab) == ["A"] and summary(tab) == hairpin_summary

  tab.click("Remove")
  click_twice(tab, in_question("Remove"), gap)
  expect shelf_names(tab).is_empty() and summary(tab) == hairpin_summary
}

test "a second after a box has closed, a click where its button was erases the line" {
  set_time_limit(120s)
  tab = open_hairpin()
  tab.click("Keep")
  click_twice(tab, "Cancel", 1s)
  expect summary(tab) == bare_summary
}

test "a double click on Cancel marks no spot" {
  set_time_limit(120s)
  tab = open_tab("/")
  for button in ["Rosette tart", "Spots", "Keep"] { tab.click(button) }
  click_twice(tab, "Cancel", 150ms)
  expect summary(tab) == "6 of 6 spots will flare at 3.90 s."
}

test "a double click on Keep it doesn't move the salamander" {
  set_time_limit(120s)
  tab = open_tab("/")
  tab.resize(1920, 1000)
  for button in ["Rosette tart", "Salamander", "Keep"] { tab.click(button) }
  tab.type("Name", "Tart")
  click_twice(tab, "Keep it", 150ms)
  expect shelf_names(tab) == ["Tart"] and floor_of(tab) == Pattern.tart.sketch()
}
