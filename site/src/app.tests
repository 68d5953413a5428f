import test_tabs { css, open_tab, wait }

with test_tabs

test "the show plays, pauses, ends and can be lit again" {
  tab = open_tab("/")
  tab.set_frame_rate(5)
  tab.click("Light it")
  wait(1s)
  tab.click("Pause")
  paused_at = tab.value("Time")
  expect 70 <= (paused_at.to_int() else 0) <= 110
  wait(1s)
  expect tab.value("Time") == paused_at
  tab.click("Resume")
  wait(12s)
  tab.click("Light again")
  wait(1s)
  tab.click("Rewind")
  expect tab.value("Time") == "0" and tab.is_visible("Light it")
}
