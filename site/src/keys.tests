import json
import test_tabs { BrowserTab, css, wait }
import ./playing { card, left_alone, open_game, open_tank, saved_game, tab_to_and_press }
import ./rules/body { Body }
import ./rules/fixtures { game_of, tank_of }
import ./rules/floor { Spot }
import ./rules/game { Move }

with test_tabs

test "the keys feed, add minerals and work the clock" {
  tab = open_tank()
  for key in ["2", "3", "c", "c", "f", "p"] { tab.press(key) }
  wait(10s)
  tab.press("p")
  wait(10s)
  expect card(tab, "Bruno")[2] == "40% full · sheds in 100 s"
  expect card(tab, "Pip")[2] == "55% full · sheds in 70 s"
  expect tab.texts(css(".water b")) == ["69"]
}

test "the keys drop pellets, each of which goes to whoever is nearest" {
  (key, pip, bruno) = each(("l", "67% full", "12% full"), ("r", "47% full", "32% full"))
  tab = open_tank()
  for it in [key, "p"] { tab.press(it) }
  wait(15s)
  expect card(tab, "Pip")[2].starts_with(pip) and card(tab, "Bruno")[2].starts_with(bruno)
}

test "a key that can't work says why" {
  tab = open_tank()
  for _ in 0..3 { tab.press("c") }
  expect tab.is_visible("The next cuttlebone comes in the morning.")
  expect tab.texts(css(".water b")) == ["110"]
}

test "the key for a crayfish that's near its molt, or soft, says why it won't eat" {
  tab = open_game(left_alone(:lodgers, until: 60))
  tab.press("1")
  expect tab.is_visible("Pip is too near a molt to eat.")
  tab.store(:local, "game", json.encode(left_alone(:lodgers, until: 110)))
  tab.press("1")
  expect tab.is_visible("Pip is too soft to chew.")
  expect card(tab, "Pip")
    == ["Size 4 · claw back in 3 molts", "Hardening in the open", "Hard in 10 s"]
}

test "six pellets that nobody can eat keep out a seventh for exactly 20 seconds" {
  set_time_limit(2m)
  tab = open_game(left_alone(:soft_water, until: 150))
  for _ in 0..6 { tab.press("m") }
  tab.press("p")
  wait(19s)
  tab.press("m")
  expect tab.is_visible("There are enough pellets lying about.")
  wait(1s)
  tab.press("m")
  saved = saved_game(tab)
  expect saved.aquarium.tank.ticks == 1700 and saved.aquarium.pellets.map(it => it.age) == [0]
}

test "the help holds the clock and the keys until it's closed" {
  tab = open_tank()
  tab.press("p")
  tab.press("?")
  expect tab.has_text(css("dialog"), "It sheds at 80% in a cave with room to grow, at 90% in one")
  expect tab.has_text(css("dialog"), "one whose home has room to grow sheds only there")
  expect tab.has_text(css("dialog"), "what will really happen in the next 60 s if you do nothing")
  expect tab.has_text(css("dialog"), "While this switch is on, cuttlebones from your stock are")
  tab.press("1")
  wait(10s)
  tab.press("escape")
  expect card(tab, "Pip")[2] == "40% full · sheds in 100 s"
  wait(10s)
  expect card(tab, "Pip")[2] == "45% full · sheds in 90 s"
}

// A new kind of move won't compile until it has a way here.
fn make_by_keyboard(tab: BrowserTab, move: Move) {
  match move {
    :feed(who) => tab.press("{who + 1}")
    :drop_pellet(_) => tab.press("m")
    :add_cuttlebone => tab.press("c")
    :set_topping_up(_) => tab_to_and_press(tab, "Add it for me", key: "space")
    :swap_cave(which, _) => tab_to_and_press(tab, "Widen cave {which + 1}")
    :slide_cave(which, _) => tab_to_and_press(tab, "Move cave {which + 1} right")
    :display_shell(_) => tab_to_and_press(tab, "Keep A's size 1 shell")
    :leave_shell(_) => tab_to_and_press(tab, "Leave A's size 1 shell")
  }
}

test "every kind of move can be made with the keyboard alone" {
  set_time_limit(2m)
  var game = game_of(tank_of([Body(1, 1500), Body(2, 0)], [:teacup]))
  while game.aquarium.cuttlebones == 0 or game.aquarium.tank.shells.is_empty() { _ = game.tick() }
  tab = open_tank()
  tab.store(:local, "game", json.encode(game))
  moves: List<Move> = [
    :feed(1),
    :drop_pellet(Spot { x: 600, y: 100 }),
    :add_cuttlebone,
    :set_topping_up(true),
    :swap_cave(0, :coconut),
    :slide_cave(0, 280),
    :leave_shell(0),
    :display_shell(0),
  ]

  for move in moves {
    make_by_keyboard(tab, move)
    expect game.make(move)
    expect saved_game(tab) == game
  }
}
