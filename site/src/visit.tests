import test_tabs { BrowserTab, css, open_tab, wait }
import ./helpers {
  address_of, answer, drag_through, floor_of, is_visiting, keep_as, line_count, open_saved,
  shelf_names, summary,
}
import ./rules/helpers as drawing
import ./rules/patterns { Pattern }
import ./rules/sketch { Sketch }

with test_tabs

fn untuned_corner() -> Keepsake { drawing.named("Corner", drawing.corner(), is_tuned: false) }

const wheat_summary = "5 of 5 spots will flare at 4.86 s."

test "a visit shows the link's show and changes nothing, until a copy is edited" {
  set_time_limit(120s)
  harvest = address_of(drawing.named("Harvest", Pattern.wheat.sketch()))
  tab = open_saved(drawing.corner())
  tab.visit(harvest)
  tab.reload()
  expect tab.texts(css("h1")) == ["Harvest"] and summary(tab) == wheat_summary
  expect tab.value("Time") == "0"
  expect tab.texts(css("button:not(.icon)"))
    == ["Keep", "Edit a copy", "Back to my floor", "Light it"]
  drag_through(tab, [(100.0, 100.0), (400.0, 100.0)])
  expect line_count(tab) == 76
  tab.click("Back to my floor")
  expect tab.address() == "/" and summary(tab) == "2 of 2 spots will flare at 1.00 s."
  expect floor_of(tab) == drawing.corner() and tab.is_disabled("Undo")
  expect shelf_names(tab).is_empty()

  tab.visit(harvest)
  tab.click("Edit a copy")
  answer(tab, "Replace")
  expect tab.address() == "/" and floor_of(tab) == Pattern.wheat.sketch()
  tab.click("Undo")
  expect floor_of(tab) == drawing.corner()
  tab.click("Redo")
  tab.reload()
  expect summary(tab) == wheat_summary and tab.is_visible("Erase")
}

test "during a visit, the visitor's floor follows other tabs, and keeps its switch and its steps" {
  set_time_limit(120s)
  (tab, other) = (open_tab("/"), open_tab("/"))
  tab.click("Rosette tart")
  tab.visit(address_of(untuned_corner()))
  expect not tab.is_checked("Tune the thickness")
  tab.type("Time", "120")
  other.click("Sheaf of wheat")
  wait(1s)
  expect summary(tab) == "1 of 2 spots will flare at 2.00 s." and tab.value("Time") == "120"
  tab.click("Back to my floor")
  expect summary(tab) == wheat_summary and tab.is_checked("Tune the thickness")
  tab.click("Undo")
  expect floor_of(tab) == Pattern.tart.sketch()
  tab.click("Undo")
  expect floor_of(tab) == Pattern.cake.sketch() and tab.is_disabled("Undo")
}

test "a visitor's switch is that visit's alone, and goes with what they keep or copy" {
  set_time_limit(120s)
  tab = open_tab(address_of(drawing.named("Corner", drawing.corner())))
  tab.click("Tune the thickness")
  expect summary(tab) == "1 of 2 spots will flare at 2.00 s."
  tab.visit(address_of(drawing.named("Other", drawing.corner())))
  expect tab.is_checked("Tune the thickness")
  tab.click("Tune the thickness")
  tab.click("Keep")
  expect tab.value("Name") == "Other"
  tab.click("Keep it")
  expect tab.is_visible("It's on your shelf.") and is_visiting(tab)
  tab.click("Back to my floor")
  expect tab.is_checked("Tune the thickness") and floor_of(tab) is none
  tab.click("Dismiss")
  tab.click("Open")
  expect floor_of(tab) == drawing.corner() and not tab.is_checked("Tune the thickness")

  tab.visit(address_of(untuned_corner()))
  tab.click("Tune the thickness")
  tab.click("Edit a copy")
  expect tab.is_checked("Tune the thickness") and not is_visiting(tab)
}

test "a visit waits at 0.00 s and can be played, even if it's of the floor that was playing" {
  set_time_limit(120s)
  tab = open_saved(drawing.corner())
  tab.set_frame_rate(5)
  tab.click("Light it")
  wait(1s)
  tab.visit(address_of(drawing.named("Corner", drawing.corner())))
  wait(1s)
  expect tab.value("Time") == "0"
  tab.click("Light it")
  drag_through(tab, [(100.0, 100.0)])
  wait(1s)
  expect tab.value("Time") != "0" and tab.is_visible("Pause")
}

test "a link that arrives during a drag or a question changes neither the floor nor the shelf" {
  set_time_limit(120s)
  tab = open_saved(drawing.corner())
  keep_as(tab, "Corner")
  before = tab.stored(:unsent, "show/Corner")
  impostor = address_of(drawing.named("Corner", Pattern.tart.sketch()))
  keep_as(tab, "Corner")
  expect tab.count(css("dialog")) == 2
  tab.visit(impostor)
  expect tab.count(css("dialog")) == 0
  keep_as(tab, "Corner")
  answer(tab, "Cancel")
  tab.click("Cancel")
  tab.click("Back to my floor")

  tab.point_at(css("#floor"), 50.0, 50.0)
  tab.pointer_down()
  tab.point_at(css("#floor"), 200.0, 50.0)
  tab.visit(impostor)
  tab.pointer_up()
  expect is_visiting(tab)
  expect floor_of(tab) == drawing.corner() and tab.stored(:unsent, "show/Corner") == before
}

test "a visit doesn't tell the visitor to use tools that aren't there" {
  set_time_limit(120s)
  tab = open_tab(address_of(drawing.named("Lines", Sketch { strokes: drawing.corner().strokes })))
  expect summary(tab) == "This show has no salamander to light it." and tab.is_disabled("Light it")
  tab.visit(address_of(drawing.named("Lit", Sketch { ..drawing.corner(), spots: [] })))
  expect summary(tab) == "This show has no spots for a finale."
  expect tab.texts(css("h2")) == ["The finale"]
}

// link.tests tries every cut and every change.
test "a bad link starts no visit and says why, and a bare # says nothing" {
  set_time_limit(120s)
  tab = open_tab("/")
  keep_as(tab, "Cake")
  tab.click("Sheaf of wheat")
  good = address_of(untuned_corner())
  nine_spots = Sketch {
    ..drawing.corner(),
    spots: List.filled_by(9, i => drawing.at(310 + 10 * i, 200)),
  }

  knot = Sketch { strokes: [drawing.line(drawing.sweeps(900))] }
  for (address, reason) in [
    (copy good[..3], "This link is damaged."),
    (copy good[..good.size - 1], "This link is damaged."),
    ("{good[..20]}%{good[21..]}", "This link is damaged."),
    (address_of(drawing.named("Nine", nine_spots)), "This link is damaged."),
    (address_of(drawing.named("Knot", knot)), "This link has too much kindling."),
  ] {
    tab.visit(good)
    expect is_visiting(tab) and tab.count(css(".refusal")) == 0
    tab.visit(address)
    expect tab.is_visible(reason) and not is_visiting(tab)
    expect summary(tab) == wheat_summary and shelf_names(tab) == ["Cake"]
  }

  tab.reload()
  expect tab.is_visible("This link has too much kindling.") and summary(tab) == wheat_summary
  tab.click("Dismiss")
  expect tab.address() == "/" and tab.count(css(".refusal")) == 0
  bare = open_tab("/#")
  expect summary(bare) == wheat_summary and bare.count(css(".refusal, .toast")) == 0
}

fn is_in_window(tab: BrowserTab, target: Str, width: Int, height: Int) -> Bool {
  box = tab.bounding_box(target)
  box.x >= 0.0
    and box.x + box.width <= F64(width)
    and box.y >= 0.0
    and box.y + box.height <= F64(height)
}

test "a visit shows its name, the whole floor and Light it without scrolling" {
  set_time_limit(120s)
  name = each("W".repeat(40), "🎂".repeat(40))
  tab = open_tab(address_of(drawing.named(name, Pattern.cake.sketch())))
  for (width, height) in [
    (390, 800), (844, 390), (320, 568), (568, 320), (1000, 400), (1280, 800),
  ] {
    tab.resize(width, height)
    expect [css("h1"), css("#floor"), "Light it"].all(it => is_in_window(tab, it, width, height))
    expect not tab.overflows_horizontally(css("html"))

    // It isn't made to fit by being tiny.
    floor = tab.bounding_box(css("#floor"))
    expect floor.width >= F64(width) / 2.0 or floor.height >= F64(height) / 2.0
  }
}

test "a link that's pasted while the shelf is in view shows the visit from its top" {
  set_time_limit(120s)
  tab = open_tab("/")
  tab.resize(844, 390)
  keep_as(tab, "Cake")
  expect not is_in_window(tab, css("h1"), 844, 390)
  tab.visit(address_of(drawing.named("Cake", Pattern.cake.sketch())))
  wait(1s)
  expect [css("h1"), css("#floor"), "Light it"].all(it => is_in_window(tab, it, 844, 390))
}
