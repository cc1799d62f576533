// A crayfish that has room to molt sheds at home.
import test_tabs { BrowserTab, css, wait }
import ./playing { card, click_each, open_game }
import ./rules/aquarium { Aquarium }
import ./rules/body { Body }
import ./rules/cave { Den }
import ./rules/fixtures { game_of, run_to, tank_of }
import ./rules/game { Game }
import ./rules/timeline
import ./words

with test_tabs

fn diary_has(tab: BrowserTab, entry: Str) -> Bool { tab.texts(css(".diary span")).has(entry) }

// Button is given the cave with a second to spare, and is still far from it two seconds later.
fn send_button_home() -> BrowserTab {
  var game = Game(:one_cave)
  expect game.make(:slide_cave(0, 1200))
  run_to(edit game, 129)
  tab = open_game(game)
  expect card(tab, "Button")[2] == "99% full · sheds in 1 s"
  for _ in 0..4 { tab.click("Narrow cave 1") }
  tab.click("Play")
  wait(2s)
  tab
}

test "a crayfish that's given a cave just in time holds off until it's inside" {
  tab = send_button_home()
  expect card(tab, "Button")[..3]
    == ["Size 1", "Room to molt in the clay pipe", "100% full · going home to shed"]
  wait(9s)
  expect card(tab, "Button")[..2] == ["Size 2", "Soft, and safe in the clay pipe"]
  expect diary_has(tab, "Button shed safely, and is now size 2.")
}

test "a crayfish that loses its home on the way sheds at once" {
  tab = send_button_home()
  expect card(tab, "Button")[0] == "Size 1"
  tab.click("Widen cave 1")
  expect card(tab, "Button")[1..3]
    == ["No cave: Clementine has the one it needs", "100% full · about to shed"]
  wait(500ms)
  expect card(tab, "Button") == ["Size 2", "Soft, and in the open!", "Hard in 20 s"]
  expect diary_has(tab, "Button shed in the open, and is now size 2.")
}

test "two full crayfish that trade caves both get there before they shed" {
  var game = Game(:soft_water)
  run_to(edit game, 175)
  tab = open_game(game)
  for name in ["Chalk", "Inky"] { expect card(tab, name)[2] == "100% full · short of minerals" }
  for _ in 0..4 { tab.click("Add cuttlebone") }
  click_each(tab, ["Narrow cave 1", "Widen cave 2", "Widen cave 2", "Play"])
  wait(5s)
  expect card(tab, "Chalk")[..2] == ["Size 4", "Soft, and safe in the coconut"]
  expect card(tab, "Inky")[..2] == ["Size 3", "Soft, and safe in the teacup"]
}

// The crayfish is in the open, 12 ticks from home, and takes up one of its 30 minerals at each
// tick.
test "a card says that it's going home only when nothing else holds the molt back" {
  (fullness, den, water, ticks, line): (Int, Den, Size, Int, Text) = each(
    (1570, :teacup, 30, 30, "80% full · going home to shed"),
    (1569, :teacup, 30, 30, "79% full · sheds in 2 s"),
    (2000, :teacup, 30, 29, "100% full · about to shed"),
    (2000, :teacup, 29, 30, "100% full · short of minerals"),
    (1800, :pipe, 30, 30, "91% full · about to shed"),
  )

  var tank = game_of(tank_of([Body(2, fullness)], [den], water: water)).aquarium.tank
  for _ in 0..ticks { tank.nourish(0) }
  next_molt = timeline.of(Aquarium { tank, cuttlebones: 0 }).rows[0].next_molt()
  expect words.progress(tank, 0, next_molt) == line
}
