import test_tabs { css, open_tab, wait }
import ./helpers { answer, floor_of, keep_as, open_saved, summary }
import ./rules/helpers as drawing
import ./rules/patterns { Pattern }

test "a copied link shows the same show in another browser" with test_tabs {
  set_time_limit(120s)
  tab = open_tab("/?from=a-friend")
  tab.click("Sheaf of wheat")
  keep_as(tab, "Zoë <b>7</b>  🎂")
  tab.click("Birthday cake")
  tab.click("Copy link")
  expect tab.is_visible("Copied") and tab.count(css("dialog")) == 0
  (site, fragment) = (tab.copied() else "").cut('#')
  expect site.starts_with("http") and site.ends_with("/")
  wait(4s)
  expect not tab.is_visible("Copied")

  friend = open_saved(drawing.corner(), browser: "friend")
  friend.visit("/#{fragment else ""}")
  expect friend.name_of(css("h1")) == "Zoë <b>7</b> 🎂"
  expect summary(friend) == "5 of 5 spots will flare at 4.86 s."
  friend.click("Edit a copy")
  answer(friend, "Replace")
  expect floor_of(friend) == Pattern.wheat.sketch()
}

data Refusing {}

Refusing is Copier {
  fn write(self, text: Str) -> Copier.write { :refused }
}

test "if the browser won't copy the link, it's shown" with test_tabs, Copier = Refusing {} {
  set_time_limit(120s)
  tab = open_saved(drawing.corner())
  keep_as(tab, "Corner")
  tab.click("Copy link")
  field = css("dialog input")
  expect tab.value(field).ends_with("/#{link_to(drawing.named("Corner", drawing.corner()))}")
  expect tab.is_focused(field) and not tab.is_visible("Copied")

  // The floor is behind Done, and would answer a second click with a toast.
  tab.double_click("Done")
  expect tab.count(css("dialog, .toast")) == 0
}
