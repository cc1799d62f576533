import json
import test_tabs { BrowserTab, becomes_true, css, wait }
import ./finishing { finished_game }
import ./playing {
  card, click_each, expect_five_in_a_row, goals, open_game, open_tank, stars_for, tab_to_and_press,
}
import ./rules/chapter { Chapter }
import ./rules/game { Game }
import ./rules/keepers { nearly_raise_the_lodgers }

with test_tabs

// Plays out the last seconds of Two Lodgers, for three stars with the shells and two without.
pub fn finish_the_lodgers(tab: BrowserTab, keeps_shells: Bool) {
  tab.store(:local, "game", json.encode(nearly_raise_the_lodgers(keeps_shells)))
  tab.click("Play")
  wait(2s)
  if keeps_shells { tab.click("Keep Pip's size 4 shell") }
  expect becomes_true(7s, () => tab.is_visible("All grown, on day 5"))
}

// The tanks that have a "Cabinet" button, while the list is open.
fn tanks_with_cabinets(tab: BrowserTab) -> List<Chapter> {
  Chapter.all.filter(chapter => tab.is_visible("Cabinet of {chapter.title}"))
}

fn lines_on_view(tab: BrowserTab) -> Text {
  tab.texts(css(".kept :is(hgroup *, li span, li small, figcaption)")).join(" | ")
}

// Opens the list and a tank's cabinet, reads it, and goes back to the tank.
pub fn read_cabinet(tab: BrowserTab, title: Str = "Two Lodgers") -> Text {
  click_each(tab, ["Tanks", "Cabinet of {title}"])
  lines = lines_on_view(tab)
  click_each(tab, ["Back to the list", "Back to the tank"])
  lines
}

pub const with_shells = "Two Lodgers | All grown, on day 5 | Won: | Won: | Won: | "
  + "Size 3 | eaten | Size 4 | day 5 | Size 5 | grown | Pip | "
  + "Size 4 | day 4 | Size 5 | grown | Bruno"

pub const without_shells = "Two Lodgers | All grown, on day 5 | Won: | Won: | Missed: | "
  + "Size 3 | eaten | Size 4 | eaten | Size 5 | grown | Pip | "
  + "Size 4 | eaten | Size 5 | grown | Bruno"

test "a cabinet outlasts the next tank and a reload, and a look at it leaves that tank as it was" {
  set_time_limit(2m)
  tab = open_tank()
  finish_the_lodgers(tab, keeps_shells: true)
  click_each(tab, ["Next: Lefty", "Begin"])
  wait(10s)
  tab.reload()
  tab.click("Play")
  tab.click("Tanks")
  before = (tab.stored(:local, "game"), goals(tab), card(tab, "Lefty"))
  expect tanks_with_cabinets(tab) == [:lodgers]
  tab.click("Cabinet of Two Lodgers")
  expect lines_on_view(tab) == with_shells
  for key in ["1", "c", "p"] { tab.press(key) }
  wait(5s)
  click_each(tab, ["Back to the list", "Back to the tank"])
  expect (tab.stored(:local, "game"), goals(tab), card(tab, "Lefty")) == before
  expect tab.is_visible("Tank 2: Lefty") and tab.is_visible("Pause")
}

test "of two tries, the cabinet with more stars is kept, whichever came first" {
  set_time_limit(2m)
  is_best_first = each(true, false)
  tab = open_tank()
  finish_the_lodgers(tab, keeps_shells: is_best_first)
  expect read_cabinet(tab) == if is_best_first { with_shells } else { without_shells }
  finish_the_lodgers(tab, keeps_shells: not is_best_first)
  expect read_cabinet(tab) == with_shells
}

test "a tank's best stars from before don't keep out its first cabinet" {
  set_time_limit(2m)
  var game = Game(:lefty)
  for _ in 0..400 { _ = game.tick() }
  tab = open_game(game)
  tab.store(:local, "medals", `{"best":[["lodgers",3]]}`, is_heard: false)
  tab.reload()
  expect goals(tab)[2] == "Day 2 of 7"
  tab.click("Tanks")
  expect stars_for(tab, "Two Lodgers") == "3 of 3 stars" and tanks_with_cabinets(tab).is_empty()
  tab.click("Back to the tank")
  finish_the_lodgers(tab, keeps_shells: false)
  expect read_cabinet(tab) == without_shells
  tab.click("Tanks")
  expect stars_for(tab, "Two Lodgers") == "3 of 3 stars"
}

test "a cabinet opens and closes by keyboard, and the focus goes back to its button" {
  set_time_limit(2m)
  tab = open_tank()
  finish_the_lodgers(tab, keeps_shells: true)
  tab_to_and_press(tab, "Tanks")
  for is_by_escape in [true, false] {
    tab_to_and_press(tab, "Cabinet of Two Lodgers")
    expect lines_on_view(tab) == with_shells
    if is_by_escape { tab.press("escape") } else { tab_to_and_press(tab, "Back to the list") }
    expect lines_on_view(tab) == "" and tab.is_focused("Cabinet of Two Lodgers")
  }
}

// Neglect gives the longest lives, and so the widest shelves.
test "each tank keeps a cabinet of its own, and they and the list all fit a phone" {
  set_time_limit(2m)
  tab = open_tank()
  tab.resize(360, 740)
  games = Chapter.all.map(chapter => keepers.play(chapter, :absent))
  for game in games {
    tab.store(:local, "game", json.encode(game))
    tab.click("Play")
  }

  tab.click("Tanks")
  expect not tab.overflows_horizontally(css("dialog"))
  for game in games {
    tab.click("Cabinet of {game.chapter.title}")
    expect tab.texts(css(".kept :is(h2, p)"))
      == [game.chapter.title, "All grown, on day {game.day()}"]
    expect tab.texts(css(".kept figcaption")) == game.aquarium.tank.crayfish.map(one => one.name)
    expect not tab.overflows_horizontally(css(".kept"))
    if game.chapter == :brood { expect_five_in_a_row(tab, ".kept") }
    way_back = tab.bounding_box("Back to the list")
    expect way_back.y + way_back.height <= 740.0
    tab.click("Back to the list")
  }
}

test "a game that an earlier version finished has its cabinet kept, here or in another tab" {
  set_time_limit(2m)
  is_heard = each(false, true)
  tab = open_tank()
  tab.store(:local, "game", finished_game.utf8_lossy(), is_heard: is_heard)
  if not is_heard { tab.reload() }
  tab.click("Next: Lefty")
  tab.reload()
  expect read_cabinet(tab)
    == "Two Lodgers | All grown, on day 6 | Won: | Missed: | Missed: | "
      + "Size 3 | eaten | Size 4 | eaten | Size 5 | grown | Pip | "
      + "Size 4 | day 4 | Size 5 | grown | Bruno"
}

test "a cabinet that can't be read is set aside, and costs nothing else" {
  set_time_limit(2m)
  tab = open_game(keepers.play(:brood, :careful))
  finish_the_lodgers(tab, keeps_shells: true)
  tab.click("Next: Lefty")
  honest = tab.stored(:local, "cabinet/lodgers") else panic("the cabinet wasn't saved")
  damaged = each(honest[..honest.size / 2], honest.replace(`"size":5`, `"size":99`))
  tab.store(:local, "cabinet/lodgers", damaged, is_heard: false)
  tab.reload()
  expect tab.is_visible("Tank 2: Lefty")
  tab.click("Tanks")
  expect tanks_with_cabinets(tab) == [:brood] and stars_for(tab, "Two Lodgers") == "3 of 3 stars"
  tab.click("Back to the tank")
  finish_the_lodgers(tab, keeps_shells: false)
  expect read_cabinet(tab) == without_shells
  expect tab.stored(:local, "cabinet/lodgers.unread") == damaged
}
