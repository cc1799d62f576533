import test_tabs { BrowserTab, css }
import ./playing { left_alone, open_game, open_on_phone, open_tank }

with test_tabs

test "the most crowded tank fits a phone, where the tank and the clock stay in sight" {
  tab = open_tank()
  tab.resize(360, 740)
  tab.click("Tanks")
  tab.click("The Brood")
  expect not tab.overflows_horizontally(css("html"))
  tab.click("Widen cave 3")
  for target in [css("#tank"), "Play"] {
    box = tab.bounding_box(target)
    expect box.y >= 0.0 and box.y + box.height <= 740.0
  }
}

test "on a laptop, every card and every cave's controls are on the first screen" {
  tab = open_tank()
  tab.resize(1280, 800)
  tab.click("Tanks")
  tab.click("The Brood")
  expect tab.bounding_boxes(css("article, .cave")).all(box => box.y + box.height <= 800.0)
}

// Each row's words are all there, inside the timeline and clear of the next row's.
fn expect_readable_rows(tab: BrowserTab) {
  expect not tab.overflows_horizontally(css("html"))
    and not tab.overflows_horizontally(css(".timeline"))
  lines = tab.bounding_boxes(css(".timeline .spell"))
  expect lines.size == 5 and lines.all(line => line.height == lines[0].height)
  for i in 1..5 { expect not lines[i].overlaps(lines[i - 1]) }
}

test "on a laptop, the tank, the timeline and the controls are all on the first screen" {
  tab = open_game(left_alone(:brood, until: 140))
  tab.resize(1280, 800)
  boxes = tab.bounding_boxes(css("#tank, .timeline, article, .cave, .bench"))
  expect boxes.size == 11 and boxes.all(box => box.y >= 0.0 and box.y + box.height <= 800.0)
  expect_readable_rows(tab)
}

test "on a laptop, three shells fit under the minerals" {
  tab = open_game(left_alone(:brood, until: 125))
  (width, height) = each((1280, 800), (1366, 768))
  tab.resize(width, height)
  (bench, shells) = (tab.bounding_box(css(".bench")), tab.bounding_boxes(css(".shed")))
  expect shells.size == 3 and shells.all(row => row.y + row.height <= bench.y + bench.height)
}

test "on a phone, the advice, the timeline and the caves fit between the tank and the clock" {
  tab = open_on_phone(left_alone(:brood, until: 140))
  (advice, caves) = (tab.bounding_box(css(".advice")), tab.bounding_box(css(".caves")))
  expect advice.y < tab.bounding_box(css(".timeline")).y < caves.y
  room = tab.bounding_box(css("nav")).y - tab.bounding_box(css("#tank")).height
  expect caves.y + caves.height - advice.y <= room
  expect_readable_rows(tab)
}

test "on a phone, no part of the timeline shows over the tank that it scrolls under" {
  tab = open_on_phone(left_alone(:brood, until: 140))
  moe = tab.bounding_box(css(".timeline li:nth-child(4)"))
  tab.scroll_by(css("html"), 0, moe.y - 100.0)
  (tank, timeline) = (tab.bounding_box(css("#tank")), tab.bounding_box(css(".timeline")))
  parts = tab.bounding_boxes(css(".timeline li:nth-child(n + 4) :is(b, .spell, .track div, .mark)"))
  expect tab.count(css(".timeline .mark")) == 2 and parts.all(part => part.overlaps(tank))

  // If something covers a point of the tank, `point_at` scrolls the page to get at it.
  for part in parts {
    (x, y) = (part.x + part.width / 2.0, part.y + part.height / 2.0)
    tab.point_at(css("#tank"), x - tank.x, y - tank.y)
    expect tab.bounding_box(css(".timeline")) == timeline
  }
}

test "nothing that's pressed at random breaks the page" {
  set_time_limit(2m)
  tab = open_tank()
  tab.click("Begin")
  tab.run_random_steps(40)
}
