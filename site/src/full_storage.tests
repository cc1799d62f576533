// What becomes of games and stars when a save fails for lack of room.
import json
import test_tabs { BrowserTab, css, wait }
import ./playing { card, left_alone, open_game, open_tank }
import ./rules/game { Game }
import ./saves

with test_tabs

fn saved_game(tab: BrowserTab) -> Game {
  saves.read_game(tab.stored(:local, "game") else "") else panic("no game is saved")
}

// The Brood is paused, with a pellet that couldn't be saved. There's room again.
fn fail_to_save_a_pellet() -> BrowserTab {
  tab = open_game(left_alone(:brood, until: 10))
  tab.set_storage_full(true)
  tab.press("l")
  expect saved_game(tab).aquarium.pellets.is_empty()
  tab.set_storage_full(false)
  tab
}

test "a tab whose save has failed follows the next game that another tab saves" {
  set_time_limit(2m)
  first = fail_to_save_a_pellet()
  second = open_tank()
  for target in ["Tanks", "Lefty", "Start Lefty", "Begin"] { second.click(target) }
  wait(5s)
  second.click("Pause")
  expect first.is_visible("Tank 2: Lefty") and card(first, "Lefty") == card(second, "Lefty")
  first.click("Play")
  wait(2s)
  expect saved_game(first) == left_alone(:lefty, until: 7)
}

test "a tab whose save has failed keeps its game when another tab is only opened" {
  set_time_limit(2m)
  first = fail_to_save_a_pellet()
  _ = open_tank()
  first.click("Play")
  expect saved_game(first).chapter == :brood and saved_game(first).aquarium.pellets.size == 1
}
