import test_tabs { wait }
import ./playing { card, open_tank }

test "the sound stays off after a reload" with test_tabs {
  tab = open_tank()
  expect tab.attribute("Sound", "aria-pressed") == "true"
  tab.click("Sound")
  tab.reload()
  expect tab.attribute("Sound", "aria-pressed") == "false"
}

test "the choice of sound reaches another tab, and doesn't take the game from it" with test_tabs {
  set_time_limit(2m)
  (first, second) = (open_tank(), open_tank())
  first.click("Begin")
  wait(2s)
  second.click("Sound")
  wait(8s)
  expect first.attribute("Sound", "aria-pressed") == "false"
  expect first.is_visible("Pause") and second.is_visible("Paused. Carry on")
  for tab in [first, second] { expect card(tab, "Pip")[2] == "45% full · sheds in 90 s" }
}
