// The choice of tool and thickness, and the Mirror button.
import test_tabs { BrowserTab, css, open_tab, wait }
import ./helpers {
  chosen, drag_through, floor_of, keep_as, line_count, open_bare, open_saved, open_with, summary,
  use_tool,
}
import ./rules/helpers as drawing { at, line }
import ./rules/patterns { Pattern }

with test_tabs

test "a picture keeps the tool, Clear the floor goes back to Draw, and a reload to Twig too" {
  set_time_limit(120s)
  tab = open_tab("/")
  for button in ["Branch", "Erase"] { tab.click(button) }
  expect tab.is_visible("Press a line, or drag across several, to sweep them away.")
  tab.click("Sheaf of wheat")
  expect chosen(tab) == ["Erase", "Branch"]
  tab.click("Clear the floor")
  expect chosen(tab) == ["Draw", "Branch"]
  tab.click("Spots")
  tab.reload()
  expect chosen(tab) == ["Draw", "Twig"]
}

// It rises from the salamander, in the middle of the floor, and turns left to a spot.
fn open_half() -> BrowserTab {
  open_with([[(600.0, 600.0), (600.0, 400.0), (300.0, 400.0)]], (600.0, 600.0), [(300.0, 400.0)])
}

fn half() -> Sketch {
  Sketch {
    strokes: [line([(600, 600), (600, 400), (300, 400)])],
    start: at(600, 600),
    spots: [at(300, 400)],
  }
}

fn both() -> Sketch {
  Sketch {
    strokes: half().strokes + [line([(600, 600), (600, 400), (900, 400)])],
    start: at(600, 600),
    spots: [at(300, 400), at(900, 400)],
  }
}

test "Mirror adds the other half as one step, and makes none if the sides match" {
  set_time_limit(120s)
  tab = open_half()
  expect summary(tab) == "1 of 1 spot will flare at 2.50 s."
  tab.click("Mirror")
  expect floor_of(tab) == both() and summary(tab) == "2 of 2 spots will flare at 2.50 s."
  expect not tab.is_visible("Both sides already match.")
  tab.click("Mirror")
  expect tab.is_visible("Both sides already match.") and floor_of(tab) == both()
  tab.click("Undo")
  expect floor_of(tab) == half()
  tab.click("Redo")
  tab.reload()
  expect floor_of(tab) == both() and summary(tab) == "2 of 2 spots will flare at 2.50 s."
}

test "twins are numbered after the other spots, and tuning stays off" {
  set_time_limit(120s)
  corners = [(300.0, 300.0), (300.0, 200.0), (700.0, 200.0)]
  tab = open_with([corners], corners[1], [corners[0], corners[2]])
  tab.click("Tune the thickness")
  tab.click("Mirror")
  expect floor_of(tab)?.spots == [at(300, 300), at(700, 200), at(900, 300), at(500, 200)]
  expect not tab.is_checked("Tune the thickness")
  expect summary(tab) == "1 of 4 spots will flare at 3.50 s."
  expect tab.texts(css(".spots li"))
    == ["3.00 s early.", "1.50 s early.", "In time (3.50 s as drawn)", "2.50 s early."]
}

test "a copy has its line's thickness, is unlit if it touches nothing, and is erased alone" {
  set_time_limit(120s)
  straw = line([(100, 100), (400, 100)], thickness: 3)
  mine = Sketch { strokes: [straw], start: at(100, 100), spots: [at(400, 100)] }
  tab = open_saved(mine)
  tab.click("Branch")
  tab.click("Mirror")
  expect floor_of(tab)?.strokes == [straw, line([(1100, 100), (800, 100)], thickness: 3)]
  expect summary(tab) == "1 of 2 spots will flare at 0.90 s."
  expect tab.texts(css(".spots li"))[1] == "Unlit. No line joins it to the salamander."
  use_tool(tab, "Erase", [(950.0, 100.0)])
  expect floor_of(tab) == mine
}

test "Mirror is disabled on a bare floor, and needs no salamander or spots" {
  set_time_limit(120s)
  tab = open_bare()
  expect tab.is_disabled("Mirror")
  drag_through(tab, [(600.0, 100.0), (600.0, 700.0)])
  drag_through(tab, [(500.0, 300.0), (700.0, 300.0)])
  drag_through(tab, [(100.0, 500.0), (200.0, 500.0)])
  tab.click("Branch")
  drag_through(tab, [(1100.0, 500.0), (1000.0, 500.0)])
  mine = floor_of(tab) else panic("the floor wasn't saved")
  tab.click("Mirror")
  copies = [line([(1100, 500), (1000, 500)]), line([(100, 500), (200, 500)], thickness: 9)]
  expect floor_of(tab) == Sketch { strokes: mine.strokes + copies }
}

test "a mirrored floor can be kept and sent, and a visit has no Mirror" {
  set_time_limit(120s)
  tab = open_saved(half())
  tab.click("Mirror")
  keep_as(tab, "Both")
  tab.click("Copy link")
  (_, fragment) = (tab.copied() else "").cut('#')
  friend = open_tab("/#{fragment else ""}", browser: "friend")
  expect summary(friend) == "2 of 2 spots will flare at 2.50 s." and not friend.is_visible("Mirror")
  friend.click("Edit a copy")
  expect floor_of(friend) == both() and friend.is_visible("Mirror")
}

test "a Mirror that would pass a limit says so, and changes neither the floor, Undo nor Redo" {
  set_time_limit(120s)
  (mine, reason) = each(
    (
      Pattern.cake.sketch(),
      "A finale has at most 8 spots. Mirror would make 10, so remove some first.",
    ),
    (
      Sketch { strokes: [line(drawing.sweeps(150))] },
      "That's too much kindling. Erase some first.",
    ),
  )

  tab = open_saved(mine)
  for label in ["Clear the floor", "Undo", "Mirror"] { tab.click(label) }
  expect tab.is_visible(reason) and floor_of(tab) == mine
  expect tab.is_disabled("Undo") and tab.is_enabled("Redo")
}

test "a line that's under way is added to what another tab has mirrored meanwhile" {
  set_time_limit(120s)
  (first, second) = (open_saved(half()), open_tab("/"))
  first.point_at(css("#floor"), 50.0, 50.0)
  first.pointer_down()
  first.point_at(css("#floor"), 200.0, 50.0)
  second.click("Mirror")
  wait(1s)
  first.pointer_up()
  wait(1s)
  for tab in [first, second] {
    expect line_count(tab) == 3
    expect summary(tab) == "2 of 2 spots will flare at 2.50 s."
  }
}

test "Mirror is beside Clear the floor, on a laptop and a phone" {
  set_time_limit(120s)
  tab = open_tab("/")
  for width in [1280, 390] {
    tab.resize(width, 800)
    (button, clear) = (tab.bounding_box("Mirror"), tab.bounding_box("Clear the floor"))
    expect button.y == clear.y and 0.0 < clear.x - (button.x + button.width) < 16.0
  }
}
