import test_tabs { css, wait }
import ./playing { open_tank }

with test_tabs

test "the most crowded tank fits a phone, where the tank and the clock stay in sight" {
  tab = open_tank()
  tab.resize(360, 740)
  tab.click("Tanks")
  tab.click("The Brood")
  expect not tab.overflows_horizontally(css("html"))
  tab.click("Widen cave 3")
  for target in [css("#tank"), "Play"] {
    box = tab.bounding_box(target)
    expect box.y >= 0.0 and box.y + box.height <= 740.0
  }
}

test "on a laptop, every card and every cave's controls are on the first screen" {
  tab = open_tank()
  tab.resize(1280, 800)
  tab.click("Tanks")
  tab.click("The Brood")
  expect tab.bounding_boxes(css("article, .cave")).all(box => box.y + box.height <= 800.0)
}

test "nothing that's pressed at random breaks the page" {
  set_time_limit(2m)
  tab = open_tank()
  tab.click("Begin")
  tab.run_random_steps(40)
}
