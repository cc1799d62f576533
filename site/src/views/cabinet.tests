import test_tabs { BrowserTab, css, wait }
import ../playing { begin_safely, click_each, expect_five_in_a_row, open_tank }

with test_tabs

fn shelf(tab: BrowserTab, name: Str) -> List<Text> {
  tab.texts(css("figure[aria-label^={name}] :is(span, small)"))
}

fn diary(tab: BrowserTab) -> List<Text> { tab.texts(css(".diary li :is(small, span)")) }

test "a kept shell goes on its owner's shelf, beside the larger animal" {
  tab = open_tank()
  expect shelf(tab, "Pip") == ["Size 3", "today", "Size 4", "to come", "Size 5", "to come"]
  begin_safely(tab)
  wait(31s)
  expect shelf(tab, "Pip")[..4] == ["Size 3", "in tank", "Size 4", "today"]
  tab.click("Keep Pip's size 3 shell")
  expect shelf(tab, "Pip")[..4] == ["Size 3", "day 1", "Size 4", "today"]
  expect shelf(tab, "Bruno") == ["Size 4", "today", "Size 5", "to come"]
  expect diary(tab)
    == ["Day 2", "You kept Pip's size 3 shell.", "Day 1", "Pip shed safely, and is now size 4."]

  boxes = tab.bounding_boxes(css("figure[aria-label^=Pip] canvas:not(.silhouette)"))
  expect boxes.size == 2 and boxes[0].height < boxes[1].height
  shell = tab.color_at(css("figure[aria-label^=Pip] li:first-child canvas"), 27.0, 52.0)
  expect shell.a > 150 and shell.b > shell.r
}

test "a lost claw adds molts to a life, and an eaten shell leaves a gap in it" {
  tab = open_tank()
  click_each(tab, ["Feed Pip", "Feed Pip", "Begin"])
  wait(22s)
  tab.click("Leave Pip's size 3 shell")
  wait(21s)
  expect shelf(tab, "Pip").chunks(2).map(pair => pair.join(" "))
    == ["Size 3 eaten", "Size 4 today", "Size 5 to come", "Size 6 to come", "Size 7 to come"]

  // Pip crawls into the coconut while Bruno is out, and can keep it only until it hardens.
  expect tab.texts(css(".diary span")).reversed() == [
    "Pip shed, and at size 4 is too big for home.",
    "Bruno pinched off one of Pip's claws.",
    "Bruno ate Pip's size 3 shell, which gave back 30 minerals.",
    "Pip took Bruno's cave.",
    "Pip's new shell hardened.",
    "Bruno took Pip's cave.",
  ]
}

test "on a phone, sizes 1 to 5 fit on one row of a shelf" {
  tab = open_tank()
  tab.resize(360, 740)
  click_each(tab, ["Tanks", "The Brood"])
  expect_five_in_a_row(tab, ".cabinet")
}
