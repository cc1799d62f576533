// What becomes of the game, the stars, the cabinets and the choice of sound when a save fails for
// lack of room.
import json
import random
import test_tabs { BrowserTab, css, wait }
import ./cabinets { finish_the_lodgers, read_cabinet, with_shells, without_shells }
import ./playing {
  card, click_each, left_alone, open_game, open_tank, result_stars, saved_game, stars_for,
}
import ./rules/body { Body }
import ./rules/chapter { Chapter }
import ./rules/fixtures { game_of, tank_of }
import ./rules/game { Game }
import ./rules/keepers { about_to_finish, nearly_raise_the_lodgers }
import ./rules/keepsake

with test_tabs

test "the game goes on when the browser has no room to save it" {
  tab = open_tank()
  tab.set_storage_full(true)
  tab.click("Begin")
  wait(10s)
  expect card(tab, "Pip")[2] == "45% full · sheds in 90 s"
}

// The Brood is paused, with a pellet that couldn't be saved. There's room again.
fn fail_to_save_a_pellet() -> BrowserTab {
  tab = open_game(left_alone(:brood, until: 10))
  tab.set_storage_full(true)
  tab.press("l")
  expect saved_game(tab).aquarium.pellets.is_empty()
  tab.set_storage_full(false)
  tab
}

test "a tab whose save has failed follows the next game that another tab saves" {
  set_time_limit(2m)
  first = fail_to_save_a_pellet()
  second = open_tank()
  click_each(second, ["Tanks", "Lefty", "Start Lefty", "Begin"])
  wait(5s)
  second.click("Pause")
  expect first.is_visible("Tank 2: Lefty") and card(first, "Lefty") == card(second, "Lefty")
  first.click("Play")
  wait(2s)
  expect saved_game(first) == left_alone(:lefty, until: 7)
}

test "a tab whose save has failed keeps its game when another tab is only opened" {
  set_time_limit(2m)
  first = fail_to_save_a_pellet()
  _ = open_tank()
  first.click("Play")
  expect saved_game(first).chapter == :brood and saved_game(first).aquarium.pellets.size == 1
}

// Where it's tight, the browser's own limit lets small saves through, and not a much larger game.
type Room = plenty | tight | full

const browser_limit = 5 * 1024 * 1024

fn set_room(tab: BrowserTab, room: Room) {
  tab.set_storage_full(room == :full)
  tab.store(:local, "filler", none)
  if room != :tight { return }
  used = tab.stored_keys(:local).sum(key => key.size + (tab.stored(:local, key) else "").size)
  tab.store(:local, "filler", "x".repeat(browser_limit - used - 300))
}

// Does one thing in the tab, and the same to `game`. Some leave the game just as it was.
fn use_tab(tab: BrowserTab, edit game: Game, edit dice: random.Rng) {
  match dice.below(4) {
    0 => for _ in 0..2 { tab.press("p") }
    1 => {
      den = game.aquarium.tank.caves[0].den
      tab.click(if den.wider() is none { "Narrow cave 1" } else { "Widen cave 1" })
      expect game.make(:swap_cave(0, den.wider() else :slates))
    }
    else => {
      game = Game([Chapter.lodgers, :brood][dice.below(2)])
      click_each(tab, ["Tanks", game.chapter.title])
    }
  }
}

fn expect_shown(tab: BrowserTab, game: Game) {
  expect tab.texts(css("hgroup p")) == ["Tank {game.chapter.number()}: {game.chapter.title}"]
  expect tab.texts(css(".doorway")) == game.aquarium.tank.caves.map(cave => "{cave.den.doorway}")
}

test "whatever the room, a save takes the game to both tabs, and a failed one costs neither's" {
  set_time_limit(2m)
  var dice = random.new(each(0..6)), games = [Game(:lodgers), Game(:lodgers)], room = Room.plenty
  tabs = [open_tank(), open_tank()]
  for _ in 0..2 { tabs[0].press("p") }
  for _ in 0..20 {
    if dice.chance(0.4) {
      room = Room.all[dice.below(3)]
      set_room(tabs[0], room)
    }

    used = dice.below(2)
    use_tab(tabs[used], edit games[used], edit dice)
    is_saved = room != :full and saved_game(tabs[0]) == games[used]
    expect is_saved or room != :plenty
    if is_saved { games[1 - used] = games[used] }
    for which, tab in tabs { expect_shown(tab, games[which]) }
  }
}

test "a save that fails stops another tab's clock, and leaves it the game that it couldn't save" {
  set_time_limit(2m)
  (first, second) = (open_tank(), open_tank())
  for _ in 0..2 { first.press("p") }
  set_room(first, :tight)
  click_each(first, ["Tanks", "The Brood", "Begin"])
  wait(2s)
  click_each(second, ["Tanks", "The Brood"])
  expect saved_game(first).chapter == :lodgers and first.is_visible("Paused. Carry on")
  set_room(first, :plenty)
  first.click("Play")
  expect saved_game(first) == left_alone(:brood, until: 2)
}

// The stars in the list, for Two Lodgers and for Lefty.
fn listed_stars(tab: BrowserTab) -> List<Text?> {
  tab.click("Tanks")
  stars = [stars_for(tab, "Two Lodgers"), stars_for(tab, "Lefty")]
  tab.click("Back to the tank")
  stars
}

fn finish(tab: BrowserTab) {
  tab.click("Play")
  wait(1s)
  expect result_stars(tab) == ["Won:", "Won:", "Won:"]
}

test "a finished game that was saved without its stars still wins them" {
  set_time_limit(2m)
  tab = open_game(keepers.play(:lodgers, :careful))
  expect listed_stars(tab) == ["3 of 3 stars", "0 of 3 stars"]
  tab.click("Next: Lefty")
  tab.reload()
  expect listed_stars(tab) == ["3 of 3 stars", "0 of 3 stars"]
}

test "stars that wait for room aren't lost when another tab wins some" {
  set_time_limit(2m)
  first = open_tank()
  first.store(:local, "game", about_to_finish(:lodgers))
  first.set_storage_full(true)
  finish(first)
  first.click("Next: Lefty")
  first.set_storage_full(false)
  second = open_tank()
  second.store(:local, "game", about_to_finish(:lefty))
  finish(second)
  first.press("l")
  first.reload()
  expect listed_stars(first) == ["3 of 3 stars", "3 of 3 stars"]
}

// Each of the three saves may have failed, or be from a try with two stars or with three.
test "whichever saves got through, the list has the most stars that any shows, and keeps them" {
  set_time_limit(2m)
  tries = [Game(:lodgers), keepers.play(:lodgers, :hasty), keepers.play(:lodgers, :careful)]
  expect tries.map(game => game.stars().size) == [0, 2, 3]
  (game, shelved) = (each(tries), each(tries))
  tab = open_tank()
  for earned in [0, 2, 3] {
    most = max(earned, max(game.stars().size, shelved.stars().size))
    for (key, text) in [
      ("game", some(json.encode(game))),
      ("cabinet/lodgers", keepsake.of(shelved).map(it => json.encode(it))),
      ("medals", if earned > 0 { "\{\"best\":[[\"lodgers\",{earned}]]}" } else { none }),
    ] {
      tab.store(:local, key, text, is_heard: false)
    }

    tab.reload()
    expect listed_stars(tab)[0] == "{most} of 3 stars"
    click_each(tab, ["Tanks", "Lefty"])
    tab.store(:local, "cabinet/lodgers", none, is_heard: false)
    tab.reload()
    expect listed_stars(tab)[0] == "{most} of 3 stars"
  }
}

// No cabinet or game is left to stand in for either tab's stars.
test "stars that wait for room are merged with another tab's, whenever those come" {
  set_time_limit(2m)
  tab = open_tank()
  tab.store(:local, "game", about_to_finish(:lodgers))
  tab.set_storage_full(true)
  finish(tab)
  tab.click("Next: Lefty")
  tab.set_storage_full(each(true, false))
  tab.store(:local, "medals", `{"best":[["lodgers",1],["lefty",2]]}`)
  expect listed_stars(tab) == ["3 of 3 stars", "2 of 3 stars"]
  tab.set_storage_full(false)
  tab.press("l")
  tab.store(:local, "cabinet/lodgers", none, is_heard: false)
  tab.reload()
  expect listed_stars(tab) == ["3 of 3 stars", "2 of 3 stars"]
}

// The tank's one crayfish is grown already, so the first tick wins two stars.
fn finish_while_storage_is_full() -> BrowserTab {
  tab = open_tank()
  tab.store(:local, "game", json.encode(game_of(tank_of([Body(5, 0)], [:pipe]))))
  tab.set_storage_full(true)
  tab.click("Begin")
  wait(1s)
  expect result_stars(tab) == ["Won:", "Won:", "Missed:"]
  expect tab.stored(:local, "medals") is none
  tab
}

test "stars that were won while storage was full are saved when there's room" {
  tab = finish_while_storage_is_full()
  tab.set_storage_full(false)
  wait(2s)
  tab.reload()
  expect tab.is_visible("All grown, on day 1")
  tab.click("Tanks")
  expect stars_for(tab, "Two Lodgers") == "2 of 3 stars"
}

// One of each thing that the page keeps in the browser.
fn all_that_is_kept(tab: BrowserTab) -> (List<Text>, Text?, Text?, Bool) {
  tab.click("Tanks")
  stars = stars_for(tab, "Two Lodgers")
  has_cabinet = tab.is_visible("Cabinet of Two Lodgers")
  tab.click("Back to the tank")
  (tab.texts(css("hgroup p, .water b")), stars, tab.attribute("Sound", "aria-pressed"), has_cabinet)
}

test "a move that's saved takes with it all that couldn't be saved before" {
  tab = finish_while_storage_is_full()
  click_each(tab, [each("Sound", "Next: Lefty", "Try again"), "Widen cave 1"])
  tab.set_storage_full(false)
  tab.click("Narrow cave 1")
  before = all_that_is_kept(tab)
  tab.reload()
  expect all_that_is_kept(tab) == before and before.1 == "2 of 3 stars" and before.3
}

test "a cabinet that found no room is saved later, even from another tank" {
  set_time_limit(2m)
  tab = open_game(nearly_raise_the_lodgers(keeps_shell: false))
  tab.set_storage_full(true)
  tab.click("Play")
  wait(8s)
  click_each(tab, ["Next: Lefty", "Begin"])
  expect tab.stored(:local, "cabinet/lodgers") is none and read_cabinet(tab) == without_shells
  tab.set_storage_full(false)
  wait(2s)
  tab.reload()
  expect read_cabinet(tab) == without_shells and tab.is_visible("Tank 2: Lefty")
}

test "when a cabinet that found no room meets another tab's, the better one is kept" {
  set_time_limit(2m)
  is_late_better = each(false, true)
  late = open_game(nearly_raise_the_lodgers(keeps_shell: is_late_better))
  other = open_tank()
  late.set_storage_full(true)
  late.click("Play")
  wait(2s)
  if is_late_better { late.click("Keep Pip's size 4 shell") }
  wait(6s)
  late.click("Next: Lefty")
  late.set_storage_full(false)
  finish_the_lodgers(other, keeps_shells: not is_late_better)
  late.click("Add cuttlebone")
  expect read_cabinet(late) == with_shells
  other.reload()
  expect read_cabinet(other) == with_shells
}
