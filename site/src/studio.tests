// What a person has made isn't lost.
import test_tabs { BrowserTab, css, in_row, open_blank_tab, open_tab, wait }
import ./helpers {
  answer, drag_through, floor_of, keep_as, line_count, open_bare, open_corner, open_saved,
  shelf_names, summary, use_tool,
}
import ./rules/helpers as drawing

with test_tabs

// How many lines there are, how long they burn, and when each spot flares.
fn report(tab: BrowserTab) -> (Int, List<Text>) {
  (line_count(tab), tab.texts(css(".clock, .summary, .spots li")))
}

test "the lines, the salamander and the spots are still there after a reload" {
  set_time_limit(120s)
  tab = open_corner()
  tab.reload()
  expect line_count(tab) == 2
  expect tab.texts(css(".clock, .summary, .spots li")) == [
    "0.00 s / 3.50 s",
    "2 of 3 spots will flare at 1.00 s.",
    "In time (0.50 s as drawn)",
    "In time (2.00 s as drawn)",
    "Unlit. No line joins it to the salamander.",
  ]
}

type Change = draw | start | spot | erase | clear | picture | undo | redo

// Each of these changes the floor of `open_corner`, and Redo has a step to bring back.
fn make(tab: BrowserTab, change: Change) {
  match change {
    :draw => use_tool(tab, "Draw", [(700.0, 200.0), (700.0, 700.0)])
    :start => use_tool(tab, "Salamander", [(500.0, 200.0)])
    :spot => use_tool(tab, "Spots", [(500.0, 200.0)])
    :erase => use_tool(tab, "Erase", [(500.0, 700.0)])
    :clear => tab.click("Clear the floor")
    :picture => tab.click("Rosette tart")
    :undo => tab.click("Undo")
    :redo => tab.click("Redo")
  }
}

test "whichever way the floor was last changed, the next visit finds it so" {
  set_time_limit(120s)
  tab = open_corner()
  for label in ["Sheaf of wheat", "Undo"] { tab.click(label) }
  before = report(tab)
  make(tab, each(Change.all))
  after = report(tab)
  expect after != before
  tab.close()
  expect report(open_tab("/")) == after
}

test "Undo goes back 100 steps, and no more" {
  set_time_limit(120s)
  tab = open_bare()
  for i in 0..101 {
    (x, y) = (F64(50 + i % 11 * 100), F64(50 + i / 11 * 70))
    drag_through(tab, [(x, y), (x + 20.0, y)])
  }

  expect line_count(tab) == 101
  for _ in 0..100 { tab.click("Undo") }
  expect line_count(tab) == 1 and tab.is_disabled("Undo")
}

test "two tabs share the floor, and one can get back what the other cleared" {
  set_time_limit(120s)
  first = open_corner()
  corner = report(first)
  second = open_bare()
  wait(1s)
  expect first.is_visible("The floor is bare. Draw something.")
  first.click("Undo")
  wait(1s)
  expect report(first) == corner and report(second) == corner
}

test "a line that's under way is added to what another tab has drawn meanwhile" {
  set_time_limit(120s)
  first = open_bare()
  second = open_tab("/")
  first.point_at(css("#floor"), 50.0, 50.0)
  first.pointer_down()
  first.point_at(css("#floor"), 200.0, 50.0)
  drag_through(second, [(300.0, 700.0), (700.0, 700.0)])
  wait(1s)
  first.pointer_up()
  wait(1s)
  for tab in [first, second] { expect line_count(tab) == 2 }
}

fn is_warned(tab: BrowserTab) -> Bool {
  tab.has_text(css("body"), "Your changes couldn't be saved on this device.")
}

test "if the browser has no room, the page says so and the drawing goes on" {
  set_time_limit(120s)
  tab = open_corner()
  tab.set_storage_full(true)
  use_tool(tab, "Draw", [(700.0, 200.0), (700.0, 700.0)])
  expect is_warned(tab)
  expect line_count(tab) == 3
  tab.set_storage_full(false)
  drag_through(tab, [(100.0, 100.0), (100.0, 700.0)])
  tab.reload()
  expect line_count(tab) == 4
}

test "once Remove has made room, the floor is saved" {
  set_time_limit(120s)
  tab = open_corner()
  keep_as(tab, "A")
  tab.set_storage_full(true)
  use_tool(tab, "Draw", [(700.0, 200.0), (700.0, 700.0)])
  expect is_warned(tab)
  tab.click("Remove")

  // A test's storage is full until it's told otherwise, which the page doesn't hear of.
  tab.set_storage_full(false)
  answer(tab, "Remove")
  expect floor_of(tab)?.strokes.size == 3 and not is_warned(tab)
  tab.reload()
  expect line_count(tab) == 3 and shelf_names(tab).is_empty()
}

type Room = removed | removed_in_another_tab | replaced

test "however the shelf makes room, and on whichever try, the floor on the screen is saved" {
  set_time_limit(120s)
  (room, change) =
    each((Room.removed, Change.undo), (:removed_in_another_tab, :picture), (:replaced, :erase))
  tab = open_corner()
  for name in ["A", "B"] { keep_as(tab, name) }
  other = open_tab("/")
  tab.set_storage_full(true)
  make(tab, change)
  shown = report(tab)

  // The first show that goes isn't enough.
  tab.click(in_row("B", "Remove"))
  answer(tab, "Remove")
  wait(1s)
  expect is_warned(tab) and report(tab) == shown and report(other) != shown

  tab.set_storage_full(false)
  asked = if room == :removed_in_another_tab { other } else { tab }
  if room == :replaced { keep_as(asked, "A") } else { asked.click("Remove") }
  answer(asked, if room == :replaced { "Replace" } else { "Remove" })
  wait(1s)
  expect not is_warned(tab) and report(tab) == shown and report(other) == shown
  tab.reload()
  expect report(tab) == shown
}

test "if another tab has saved a floor since, the floor that's saved is the one beside Remove" {
  set_time_limit(120s)
  tab = open_corner()
  keep_as(tab, "A")
  other = open_tab("/")
  tab.set_storage_full(true)
  make(tab, :picture)
  tab.set_storage_full(false)
  make(other, :draw)
  wait(1s)
  asked = [tab, other][each(0, 1)]
  shown = report(asked)
  asked.click("Remove")
  answer(asked, "Remove")
  wait(1s)
  expect report(asked) == shown and not is_warned(asked)
  asked.reload()
  expect report(asked) == shown
}

test "a saved sketch that's damaged gives way to the cake, and isn't erased" {
  set_time_limit(120s)
  tab = open_blank_tab()
  tab.store(:local, "sketch", `{"strokes":[`)
  tab.visit("/")
  expect tab.is_visible("5 of 5 spots will flare at 5.84 s.")
  expect tab.stored(:local, "sketch") == `{"strokes":[`
}

fn scribble(tab: BrowserTab, corners: [(Int, Int)]) {
  use_tool(tab, "Draw", corners.map(((x, y)) => (F64(x), F64(y))))
}

const too_much = "That's too much kindling. Erase some first."

test "a line that's too much changes nothing: not the floor, what's saved, Undo or Redo" {
  set_time_limit(120s)
  tab = open_tab("/")
  for label in ["Sheaf of wheat", "Birthday cake", "Rosette tart", "Undo"] { tab.click(label) }
  (cake, saved_cake) = (report(tab), tab.stored(:local, "sketch"))
  expect summary(tab) == "5 of 5 spots will flare at 5.84 s." and saved_cake is not none

  // Sweeps along one track pass the limit in few moves.
  scribble(tab, List.filled_by(46, i => (50 + 1100 * (i % 2), 100)))
  expect tab.is_visible(too_much)
  expect report(tab) == cake and tab.stored(:local, "sketch") == saved_cake
  tab.click("Redo")
  expect summary(tab).starts_with("6 of 6 spots") and tab.is_disabled("Redo")
  for label in ["Undo", "Undo"] { tab.click(label) }
  expect line_count(tab) == 76
  tab.click("Redo")
  tab.reload()
  expect report(tab) == cake
}

test "150 sweeps across the floor are taken" {
  set_time_limit(120s)
  tab = open_bare()
  scribble(tab, drawing.wide_sweeps())
  expect line_count(tab) == 1
}

// gesture.tests does this with 900 sweeps, which take longer to open than a test's tab will wait.
test "a floor that was saved over the limit opens, and can be drawn on once it's erased" {
  set_time_limit(120s)
  tab = open_saved(Sketch { strokes: [drawing.line(drawing.sweeps(250))] })
  expect line_count(tab) == 1
  use_tool(tab, "Erase", [(300.0, 200.0)])
  expect tab.is_visible("The floor is bare. Draw something.")
  scribble(tab, [(100, 100), (200, 100)])
  expect line_count(tab) == 1
}

test "a floor that's over the limit takes no line, but can be marked, lit and cleared" {
  set_time_limit(120s)
  strokes = [drawing.line(drawing.sweeps(250))]
  tab = open_saved(Sketch { strokes })
  scribble(tab, [(100, 100), (200, 100)])
  expect tab.is_visible(too_much)
  use_tool(tab, "Salamander", [(300.0, 200.0)])
  use_tool(tab, "Spots", [(550.0, 237.0)])
  expect summary(tab).starts_with("1 of 1 spot will flare")
  expect floor_of(tab)?.strokes == strokes
  tab.set_frame_rate(2)
  tab.click("Light it")
  wait(1s)
  expect tab.value("Time") != "0"
  tab.click("Clear the floor")
  expect tab.is_visible("The floor is bare. Draw something.")
}
