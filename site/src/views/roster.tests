import test_tabs { css, wait }
import ../playing { card, click_each, goals, open_tank }

with test_tabs

test "nothing grows until the keeper begins, or while it's paused" {
  tab = open_tank()
  wait(10s)
  expect card(tab, "Pip") == [
    "Size 3",
    "The teacup will be a size too tight",
    "40% full · sheds in 100 s",
    "Minerals 0/40",
  ]

  tab.click("Begin")
  wait(10s)
  tab.click("Pause")
  wait(10s)
  expect card(tab, "Pip")[2..] == ["45% full · sheds in 90 s", "Minerals 40/40"]
  expect card(tab, "Bruno")[2..] == ["10% full · sheds in 160 s", "Minerals 0/50"]
}

test "each meal brings a molt 40 seconds nearer, and a belly holds two" {
  tab = open_tank()
  tab.click("Feed Bruno")
  expect card(tab, "Bruno")[2] == "5% full · sheds in 130 s"
  tab.click("Feed Bruno")
  expect card(tab, "Bruno")[2] == "5% full · sheds in 90 s"
  expect tab.is_disabled("Feed Bruno") and tab.is_enabled("Feed Pip")
  expect tab.attribute(css("article[aria-label=Bruno] .digesting"), "style") == "width: 45%;"
}

test "fast forward runs three days in the time of one" {
  set_time_limit(2m)
  tab = open_tank()
  tab.click("Fast forward")
  tab.click("Begin")
  wait(31s)
  expect goals(tab) == ["0 of 2 grown", "No claws lost", "Day 4 of 5", "0 of 2 shells kept"]
  wait(65s)
  expect goals(tab)[2] == "Day 6, 1 over"
}

test "a molt in a tight cave costs a claw, and a star" {
  tab = open_tank()
  tab.click("Feed Pip")
  tab.click("Feed Pip")
  tab.click("Begin")
  wait(21s)
  expect card(tab, "Pip") == ["Size 4", "Soft, and in the open!", "Hard in 19 s"]
  expect tab.texts(css(".pecking li")) == ["Bruno", "Pip"]
  wait(12s)
  expect card(tab, "Pip")[0] == "Size 4 · claw back in 3 molts"
  expect goals(tab)[1] == "1 claw lost" and tab.texts(css(".goals .met")) == ["Day 2 of 5"]
}

test "fast forward stops when someone molts without shelter" {
  tab = open_tank()
  click_each(tab, ["Feed Pip", "Feed Pip", "Fast forward", "Begin"])
  wait(6s)
  expect tab.attribute("Fast forward", "aria-pressed") == "true"
  wait(1s)
  expect tab.attribute("Fast forward", "aria-pressed") == "false"
}

test "the notch on a gauge moves to where the crayfish will shed" {
  tab = open_tank()
  notch = css("article[aria-label=Pip] .notch")
  expect tab.attribute(notch, "style") == "left: 90%;"
  tab.click("Widen cave 1")
  expect tab.attribute(notch, "style") == "left: 80%;"
  for _ in 0..2 { tab.click("Narrow cave 1") }
  expect tab.attribute(notch, "style") == "left: 100%;"
}
