// What becomes of games and stars when a save fails for lack of room.
import json
import random
import test_tabs { BrowserTab, css, wait }
import ./playing {
  card, click_each, left_alone, open_game, open_tank, result_stars, saved_game, stars_for,
}
import ./rules/chapter { Chapter }
import ./rules/game { Game }
import ./rules/keepers { about_to_finish }
import ./rules/keepsake

with test_tabs

// The Brood is paused, with a pellet that couldn't be saved. There's room again.
fn fail_to_save_a_pellet() -> BrowserTab {
  tab = open_game(left_alone(:brood, until: 10))
  tab.set_storage_full(true)
  tab.press("l")
  expect saved_game(tab).aquarium.pellets.is_empty()
  tab.set_storage_full(false)
  tab
}

test "a tab whose save has failed follows the next game that another tab saves" {
  set_time_limit(2m)
  first = fail_to_save_a_pellet()
  second = open_tank()
  click_each(second, ["Tanks", "Lefty", "Start Lefty", "Begin"])
  wait(5s)
  second.click("Pause")
  expect first.is_visible("Tank 2: Lefty") and card(first, "Lefty") == card(second, "Lefty")
  first.click("Play")
  wait(2s)
  expect saved_game(first) == left_alone(:lefty, until: 7)
}

test "a tab whose save has failed keeps its game when another tab is only opened" {
  set_time_limit(2m)
  first = fail_to_save_a_pellet()
  _ = open_tank()
  first.click("Play")
  expect saved_game(first).chapter == :brood and saved_game(first).aquarium.pellets.size == 1
}

// Where it's tight, the browser's own limit lets small saves through, and not a much larger game.
type Room = plenty | tight | full

const browser_limit = 5 * 1024 * 1024

fn set_room(tab: BrowserTab, room: Room) {
  tab.set_storage_full(room == :full)
  tab.store(:local, "filler", none)
  if room != :tight { return }
  used = tab.stored_keys(:local).sum(key => key.size + (tab.stored(:local, key) else "").size)
  tab.store(:local, "filler", "x".repeat(browser_limit - used - 300))
}

// Does one thing in the tab, and the same to `game`. Some leave the game just as it was.
fn use_tab(tab: BrowserTab, edit game: Game, edit dice: random.Rng) {
  match dice.below(4) {
    0 => for _ in 0..2 { tab.press("p") }
    1 => {
      den = game.aquarium.tank.caves[0].den
      tab.click(if den.wider() is none { "Narrow cave 1" } else { "Widen cave 1" })
      expect game.make(:swap_cave(0, den.wider() else :slates))
    }
    else => {
      game = Game([Chapter.lodgers, :brood][dice.below(2)])
      click_each(tab, ["Tanks", game.chapter.title])
    }
  }
}

fn expect_shown(tab: BrowserTab, game: Game) {
  expect tab.texts(css("hgroup p")) == ["Tank {game.chapter.number()}: {game.chapter.title}"]
  expect tab.texts(css(".doorway")) == game.aquarium.tank.caves.map(cave => "{cave.den.doorway}")
}

test "whatever the room, a save takes the game to both tabs, and a failed one costs neither's" {
  set_time_limit(2m)
  var dice = random.new(each(0..6)), games = [Game(:lodgers), Game(:lodgers)], room = Room.plenty
  tabs = [open_tank(), open_tank()]
  for _ in 0..2 { tabs[0].press("p") }
  for _ in 0..20 {
    if dice.chance(0.4) {
      room = Room.all[dice.below(3)]
      set_room(tabs[0], room)
    }

    used = dice.below(2)
    use_tab(tabs[used], edit games[used], edit dice)
    is_saved = room != :full and saved_game(tabs[0]) == games[used]
    expect is_saved or room != :plenty
    if is_saved { games[1 - used] = games[used] }
    for which, tab in tabs { expect_shown(tab, games[which]) }
  }
}

test "a save that fails stops another tab's clock, and leaves it the game that it couldn't save" {
  set_time_limit(2m)
  (first, second) = (open_tank(), open_tank())
  for _ in 0..2 { first.press("p") }
  set_room(first, :tight)
  click_each(first, ["Tanks", "The Brood", "Begin"])
  wait(2s)
  click_each(second, ["Tanks", "The Brood"])
  expect saved_game(first).chapter == :lodgers and first.is_visible("Paused. Carry on")
  set_room(first, :plenty)
  first.click("Play")
  expect saved_game(first) == left_alone(:brood, until: 2)
}

// The stars in the list, for Two Lodgers and for Lefty.
fn listed_stars(tab: BrowserTab) -> List<Text?> {
  tab.click("Tanks")
  stars = [stars_for(tab, "Two Lodgers"), stars_for(tab, "Lefty")]
  tab.click("Back to the tank")
  stars
}

fn finish(tab: BrowserTab) {
  tab.click("Play")
  wait(1s)
  expect result_stars(tab) == ["Won:", "Won:", "Won:"]
}

test "a finished game that was saved without its stars still wins them" {
  set_time_limit(2m)
  tab = open_game(keepers.play(:lodgers, :careful))
  expect listed_stars(tab) == ["3 of 3 stars", "0 of 3 stars"]
  tab.click("Next: Lefty")
  tab.reload()
  expect listed_stars(tab) == ["3 of 3 stars", "0 of 3 stars"]
}

test "stars that wait for room aren't lost when another tab wins some" {
  set_time_limit(2m)
  first = open_tank()
  first.store(:local, "game", about_to_finish(:lodgers))
  first.set_storage_full(true)
  finish(first)
  first.click("Next: Lefty")
  first.set_storage_full(false)
  second = open_tank()
  second.store(:local, "game", about_to_finish(:lefty))
  finish(second)
  first.press("l")
  first.reload()
  expect listed_stars(first) == ["3 of 3 stars", "3 of 3 stars"]
}

// Each of the three saves may have failed, or be from a try with two stars or with three.
test "whichever saves got through, the list has the most stars that any shows, and keeps them" {
  set_time_limit(2m)
  tries = [Game(:lodgers), keepers.play(:lodgers, :hasty), keepers.play(:lodgers, :careful)]
  expect tries.map(game => game.stars().size) == [0, 2, 3]
  (game, shelved) = (each(tries), each(tries))
  tab = open_tank()
  for earned in [0, 2, 3] {
    most = max(earned, max(game.stars().size, shelved.stars().size))
    for (key, text) in [
      ("game", some(json.encode(game))),
      ("cabinet/lodgers", keepsake.of(shelved).map(it => json.encode(it))),
      ("medals", if earned > 0 { "\{\"best\":[[\"lodgers\",{earned}]]}" } else { none }),
    ] {
      tab.store(:local, key, text, is_heard: false)
    }

    tab.reload()
    expect listed_stars(tab)[0] == "{most} of 3 stars"
    click_each(tab, ["Tanks", "Lefty"])
    tab.store(:local, "cabinet/lodgers", none, is_heard: false)
    tab.reload()
    expect listed_stars(tab)[0] == "{most} of 3 stars"
  }
}

// No cabinet or game is left to stand in for either tab's stars.
test "stars that wait for room are merged with another tab's, whenever those come" {
  set_time_limit(2m)
  tab = open_tank()
  tab.store(:local, "game", about_to_finish(:lodgers))
  tab.set_storage_full(true)
  finish(tab)
  tab.click("Next: Lefty")
  tab.set_storage_full(each(true, false))
  tab.store(:local, "medals", `{"best":[["lodgers",1],["lefty",2]]}`)
  expect listed_stars(tab) == ["3 of 3 stars", "2 of 3 stars"]
  tab.set_storage_full(false)
  tab.press("l")
  tab.store(:local, "cabinet/lodgers", none, is_heard: false)
  tab.reload()
  expect listed_stars(tab) == ["3 of 3 stars", "2 of 3 stars"]
}
