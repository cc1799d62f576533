import test_tabs
import ./playing { open_tank }

test "the sound stays off after a reload" with test_tabs {
  tab = open_tank()
  expect tab.attribute("Sound", "aria-pressed") == "true"
  tab.click("Sound")
  tab.reload()
  expect tab.attribute("Sound", "aria-pressed") == "false"
}
