import test_tabs { BrowserTab, css, in_row, open_tab, wait }
import ./helpers {
  answer, floor_of, in_question, keep_as, open_saved, open_with, shelf_names, submit_name, summary,
  use_tool,
}
import ./rules/helpers as drawing
import ./rules/patterns { Pattern }
import ./rules/sketch { Sketch }

with test_tabs

fn stored(tab: BrowserTab, name: Str) -> Keepsake? {
  Kept.from_saved(name, try tab.stored(:unsent, "show/{name}"))?.keepsake
}

test "a kept show outlasts a reload, opens as one step, and isn't changed by later drawing" {
  set_time_limit(120s)
  corners = [(300.0, 300.0), (300.0, 200.0), (700.0, 200.0)]
  tab = open_with([corners], corners[1], [corners[0], corners[2]])
  tab.click("Tune the thickness")
  keep_as(tab, "  Corner ")
  tab.click("Rosette tart")
  tab.reload()
  expect shelf_names(tab) == ["Corner"] and tab.is_checked("Tune the thickness")
  tab.click("Open")
  expect not tab.is_checked("Tune the thickness")
  expect summary(tab) == "1 of 2 spots will flare at 2.00 s."
  expect tab.texts(css(".spots li"))[0] == "1.50 s early."
  tab.click("Undo")
  expect floor_of(tab) == Pattern.tart.sketch() and tab.is_disabled("Undo")
  expect not tab.is_checked("Tune the thickness")
  tab.click("Redo")
  use_tool(tab, "Erase", [(500.0, 200.0)])
  expect floor_of(tab) == Sketch {}
  tab.click("Open")
  expect floor_of(tab) == drawing.corner()
}

test "Remove asks first, takes only its show, and leaves the floor alone" {
  set_time_limit(120s)
  (tab, other) = (open_saved(drawing.corner()), open_tab("/"))
  for name in ["A", "B"] { keep_as(tab, name) }
  tab.click(in_row("A", "Remove"))
  expect tab.is_visible("Remove “A”?")
  answer(tab, "Cancel")
  expect shelf_names(tab) == ["B", "A"]
  tab.click(in_row("A", "Remove"))
  answer(tab, "Remove")
  wait(1s)
  expect shelf_names(tab) == ["B"] and shelf_names(other) == ["B"]
  expect floor_of(tab) == drawing.corner() and tab.is_disabled("Undo")

  // It makes room when there's none.
  tab.set_storage_full(true)
  tab.click("Remove")
  answer(tab, "Remove")
  tab.reload()
  wait(1s)
  expect shelf_names(tab).is_empty()
}

test "on a phone, Open brings the floor into view" {
  set_time_limit(120s)
  tab = open_tab("/")
  tab.resize(390, 800)
  keep_as(tab, "Cake")
  tab.click("Open")
  wait(1s)
  expect tab.bounding_box(css("#floor")).y >= -1.0
}

test "a name is checked, and one that's taken is only replaced after a yes" {
  set_time_limit(120s)
  tab = open_saved(drawing.corner())
  keep_as(tab, "  Corner ")
  tab.click("Birthday cake")
  keep_as(tab, "   ")
  expect tab.is_visible("Give it a name.")
  submit_name(tab, "a".repeat(41))
  expect tab.is_visible("A name has at most 40 characters.") and shelf_names(tab) == ["Corner"]
  submit_name(tab, "a".repeat(40))
  keep_as(tab, "corner")
  expect tab.count(css("dialog")) == 0 and shelf_names(tab) == ["corner", "a".repeat(40), "Corner"]

  keep_as(tab, "Corner")
  expect tab.is_visible("Replace “Corner”?")
  answer(tab, "Cancel")
  expect stored(tab, "Corner") == drawing.named("Corner", drawing.corner())
  expect shelf_names(tab) == ["corner", "a".repeat(40), "Corner"]
  tab.click("Keep it")
  answer(tab, "Replace")
  expect stored(tab, "Corner") == drawing.named("Corner", Pattern.cake.sketch())
  expect shelf_names(tab) == ["Corner", "corner", "a".repeat(40)]

  tab.click("Rosette tart")
  tab.click(in_row("Corner", "Open"))
  expect summary(tab) == "5 of 5 spots will flare at 5.84 s."

  keep_as(tab, "Zoë <b>7</b> 🎂")
  tab.reload()
  expect shelf_names(tab) == ["Zoë <b>7</b> 🎂", "Corner", "corner", "a".repeat(40)]
}

test "only the question shows while Keep asks it, and a no brings back the name's box" {
  set_time_limit(120s)
  tab = open_saved(drawing.corner())
  keep_as(tab, "Both")
  tab.click("Rosette tart")
  keep_as(tab, "Both")
  name_box = css(`dialog[aria-labelledby="keep-title"]`)
  expect tab.is_visible("Replace “Both”?") and not tab.is_visible(name_box)
  answer(tab, "Cancel")
  expect tab.is_visible(name_box) and tab.value("Name") == "Both" and tab.is_focused("Keep it")

  // A keyboard goes on from where it was.
  tab.press_in("Name", "enter")
  wait(1s)
  expect tab.is_visible("Replace “Both”?") and not tab.is_visible(name_box)
  tab.press("escape")
  expect tab.is_visible(name_box) and tab.value("Name") == "Both" and tab.is_focused("Name")
  expect shelf_names(tab) == ["Both"]
  expect stored(tab, "Both") == drawing.named("Both", drawing.corner())
}

test "a bare floor can't be kept, but one line can, and the shelf has its picture" {
  set_time_limit(120s)
  tab = open_saved(Sketch {
    strokes: [drawing.line([(5, 5), (25, 5)]), drawing.line([(0, 9), (0, 0)])],
  })

  keep_as(tab, "Lines")
  expect tab.attribute(css(".thumbnail path"), "d") == "M5,5 15,5 25,5M0,9 0,0"
  tab.click("Clear the floor")
  expect tab.is_disabled("Keep")
}

test "a floor that's over the limit isn't kept" {
  set_time_limit(120s)
  tab = open_saved(Sketch { strokes: [drawing.line(drawing.sweeps(250))] })
  tab.click("Keep")
  expect tab.is_visible("That's too much kindling. Erase some first.")
  expect tab.count(css("dialog")) == 0 and tab.stored_keys(:unsent).is_empty()
}

test "tabs share the shelf, and neither a full store nor a damaged show harms the rest" {
  set_time_limit(120s)
  (first, second) = (open_tab("/"), open_tab("/"))
  keep_as(first, "A")
  second.click("Rosette tart")
  keep_as(second, "B")
  wait(1s)
  expect shelf_names(first) == ["B", "A"] and shelf_names(second) == ["B", "A"]

  second.set_storage_full(true)
  keep_as(second, "A")
  answer(second, "Replace")
  expect second.is_visible("There's no room to keep it.") and shelf_names(second) == ["B", "A"]
  expect stored(second, "A") == drawing.named("A", Pattern.cake.sketch())

  second.set_storage_full(false)
  second.store(:unsent, "show/B", (second.stored(:unsent, "show/B") else "").replace("uk", "ku"))
  second.reload()
  wait(1s)
  expect shelf_names(second) == ["A"]
  second.click("Open")
  expect summary(second) == "5 of 5 spots will flare at 5.84 s."
  keep_as(second, "C")
  keep_as(second, "B")
  expect shelf_names(second) == ["B", "C", "A"]
}

test "a show that this tab hasn't heard of is still asked about, and counts in the order" {
  set_time_limit(120s)
  tab = open_tab("/")
  unheard = Kept { turn: 7, keepsake: drawing.named("B", drawing.corner()) }
  tab.store(:unsent, "show/B", unheard.to_saved(), is_heard: false)
  keep_as(tab, "B")
  answer(tab, "Cancel")
  submit_name(tab, "C")
  expect shelf_names(tab) == ["C", "B"] and stored(tab, "B") == unheard.keepsake
}

test "a yes doesn't count for a show that another tab kept while the question was open" {
  set_time_limit(120s)
  (first, second) = (open_tab("/"), open_tab("/"))
  keep_as(first, "A")
  keep_as(first, "A")
  second.click("Rosette tart")
  keep_as(second, "A")
  answer(second, "Replace")
  wait(1s)

  // A double click is one answer, so it leaves the new question open.
  first.double_click(in_question("Replace"))
  expect first.is_visible("Another tab has just kept a show by this name. It will be lost.")
  expect stored(first, "A")?.sketch == Pattern.tart.sketch()

  // What's kept is the cake, which was on the floor when Keep was pressed.
  wait(1s)
  answer(first, "Replace")
  expect stored(first, "A")?.sketch == Pattern.cake.sketch()
}

test "150 sweeps across the floor are kept, point for point" {
  set_time_limit(120s)
  sweeps = drawing.line(drawing.wide_sweeps())
  tab = open_saved(Sketch { strokes: [sweeps] })
  keep_as(tab, "Sweeps")
  expect stored(tab, "Sweeps") == drawing.named("Sweeps", Sketch { strokes: [sweeps] })
}
