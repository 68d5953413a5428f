// Edit a copy, and when it asks first.
import json
import test_tabs { BrowserTab, css, open_tab, wait }
import ./helpers {
  address_of, answer, drag_through, floor_of, is_visiting, keep_as, open_saved, open_with, summary,
}
import ./rules/helpers as drawing
import ./rules/patterns { Pattern }
import ./rules/sketch { Sketch }

with test_tabs

const question = "Replace your own drawing?"
const line_summary = "1 of 1 spot will flare at 2.00 s."
const wheat_summary = "5 of 5 spots will flare at 4.86 s."

fn open_line() -> BrowserTab {
  open_with([[(100.0, 100.0), (500.0, 100.0)]], (100.0, 100.0), [(500.0, 100.0)])
}

fn visit_the_wheat(tab: BrowserTab) {
  tab.visit(address_of(drawing.named("Harvest", Pattern.wheat.sketch())))
}

fn edit_the_wheat(tab: BrowserTab) {
  visit_the_wheat(tab)
  tab.click("Edit a copy")
}

test "Edit a copy asks before it replaces a drawing that isn't kept" {
  set_time_limit(120s)
  tab = open_line()
  expect summary(tab) == line_summary
  edit_the_wheat(tab)
  expect tab.is_visible(question) and tab.has_text(css("dialog"), "isn't on the shelf")
  answer(tab, "Cancel")
  expect summary(tab) == wheat_summary and is_visiting(tab)
  tab.reload()
  expect summary(tab) == wheat_summary
  tab.click("Back to my floor")
  expect summary(tab) == line_summary

  edit_the_wheat(tab)
  answer(tab, "Replace")
  expect tab.address() == "/" and floor_of(tab) == Pattern.wheat.sketch()
  tab.click("Undo")
  expect summary(tab) == line_summary
}

test "a double click on Back to my floor lays out no picture, and on Edit a copy answers nothing" {
  set_time_limit(120s)
  tab = open_line()
  mine = floor_of(tab)
  visit_the_wheat(tab)
  back = tab.bounding_box("Back to my floor")
  tab.double_click("Back to my floor")
  expect summary(tab) == line_summary
  tart = tab.bounding_box("Rosette tart")
  expect tart.x < back.x + back.width / 2.0 < tart.x + tart.width and tart.overlaps(back)

  wait(1s)
  visit_the_wheat(tab)
  tab.double_click("Edit a copy")
  expect tab.is_visible(question) and floor_of(tab) == mine
}

test "if the visit ends or changes during the question, nothing is replaced" {
  set_time_limit(120s)
  tab = open_line()
  mine = floor_of(tab)
  edit_the_wheat(tab)
  expect tab.is_visible(question)
  tab.back()
  wait(1s)
  expect not tab.is_visible(question) and summary(tab) == line_summary

  edit_the_wheat(tab)
  tab.visit(address_of(drawing.named("Tart", Pattern.tart.sketch())))
  wait(1s)
  expect not tab.is_visible(question) and tab.texts(css("h1")) == ["Tart"]
  tab.click("Back to my floor")
  expect summary(tab) == line_summary and floor_of(tab) == mine
}

test "it asks nothing in a new browser, on a bare floor or on an untouched picture" {
  set_time_limit(120s)
  tab = open_tab("/")
  if each(none, "Clear the floor", "Rosette tart") is some(button) { tab.click(button) }
  edit_the_wheat(tab)
  expect not is_visiting(tab) and floor_of(tab) == Pattern.wheat.sketch()
}

test "it asks nothing of a kept drawing, whatever the switch, until it's changed or removed" {
  set_time_limit(120s)
  tab = open_line()
  keep_as(tab, "Mine")
  for is_tuned in [true, false] {
    if not is_tuned { tab.click("Tune the thickness") }
    edit_the_wheat(tab)
    expect not is_visiting(tab) and summary(tab) == wheat_summary
    tab.click("Undo")
  }

  drag_through(tab, [(300.0, 100.0)])
  edit_the_wheat(tab)
  expect tab.is_visible(question)
  answer(tab, "Cancel")
  for button in ["Back to my floor", "Undo", "Remove"] { tab.click(button) }
  answer(tab, "Remove")
  edit_the_wheat(tab)
  expect tab.is_visible(question)
}

test "it asks nothing if the link is to the very drawing that's on the floor" {
  set_time_limit(120s)
  tab = open_line()
  mine = floor_of(tab) else panic("the line is saved")
  tab.visit(address_of(drawing.named("Mine", mine, is_tuned: false)))
  tab.click("Edit a copy")
  expect not is_visiting(tab) and floor_of(tab) == mine
}

// The ways in which a floor that was on the shelf comes to be the only copy of a drawing.
type Drift = drawn_unsaved | drawn_elsewhere(is_heard: Bool) | removed_elsewhere(is_heard: Bool)

test "however a drawing came to be the only copy, it stays until Replace, and Undo has it then" {
  set_time_limit(120s)
  tab = open_saved(drawing.corner())
  keep_as(tab, "Corner")
  extra = drawing.line([(100, 700), (200, 700)])
  var mine = Sketch { ..drawing.corner(), strokes: drawing.corner().strokes + [extra] }
  match each(
    Drift.drawn_unsaved,
    :drawn_elsewhere(true),
    :drawn_elsewhere(false),
    :removed_elsewhere(true),
    :removed_elsewhere(false),
  ) {
    :drawn_unsaved => {
      tab.set_storage_full(true)
      drag_through(tab, [(100.0, 700.0), (200.0, 700.0)])
      tab.set_storage_full(false)
    }
    :drawn_elsewhere(is_heard) => tab.store(:local, "sketch", json.encode(mine), is_heard: is_heard)
    :removed_elsewhere(is_heard) => {
      tab.store(:unsent, "show/Corner", none, is_heard: is_heard)
      mine = drawing.corner()
    }
  }

  saved = floor_of(tab)
  edit_the_wheat(tab)
  expect tab.is_visible(question) and floor_of(tab) == saved
  tab.press("escape")
  expect is_visiting(tab) and floor_of(tab) == saved
  tab.click("Edit a copy")
  answer(tab, "Replace")
  expect floor_of(tab) == Pattern.wheat.sketch()
  tab.click("Undo")
  expect floor_of(tab) == mine
}

test "a tab that couldn't save its picture still asks about a drawing that another tab saved" {
  set_time_limit(120s)
  tab = open_tab("/")
  tab.set_storage_full(true)
  tab.click("Rosette tart")
  tab.set_storage_full(false)
  tab.store(:local, "sketch", json.encode(drawing.corner()))
  edit_the_wheat(tab)
  expect tab.is_visible(question) and floor_of(tab) == drawing.corner()
}
