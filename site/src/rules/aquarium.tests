import json
import random
import ./body { Body }
import ./chapter { Chapter }
import ./fixtures { as_saved_before_the_switch, draw_crowd, meddle, run_to, switched_on, tank_of }
import ./game { Game }

// The minerals in the water, and the cuttlebones that are left.
fn supplies(of: Aquarium) -> (Int, Int) { (of.tank.water, of.cuttlebones) }

fn supplies_at(edit game: Game, second: Int) -> (Int, Int) {
  run_to(edit game, second)
  supplies(game.aquarium)
}

// The tick at which each cuttlebone is added, up to this second.
fn additions(take game: Game, until: Int) -> List<Int> {
  var ticks = List<Int>()
  while game.aquarium.tank.ticks < 10 * until {
    had = game.aquarium.tank.supplied
    _ = game.tick()
    for _ in 0..(game.aquarium.tank.supplied - had) / 30 { ticks.push(game.aquarium.tank.ticks) }
  }

  ticks
}

fn first_molt(take game: Game, who: Size, until: Int) -> Int? {
  run_to(edit game, until)
  game.aquarium.tank.shells.first_where(shell => shell.owner == who)?.shed_at
}

test "the switch adds two together when Bruno starts to store minerals, and so Bruno sheds" {
  var game = switched_on(:lodgers)
  expect additions(game, until: 80) == [700, 700]
  expect [0, 69, 80].map(second => supplies_at(edit game, second)) == [(50, 2), (10, 4), (20, 2)]
  expect first_molt(game, 1, until: 190) == 1700
  expect first_molt(Game(:lodgers), 1, until: 190) is none
}

test "with none left the switch waits, and adds each morning's as it comes" {
  var game = switched_on(:soft_water)
  expect additions(game, until: 100) == [200, 300, 600, 900]
  expect [19, 25].map(second => supplies_at(edit game, second)) == [(0, 1), (0, 0)]
  expect first_molt(game, 0, until: 100) == 1000
}

test "exactly enough for the first five molts isn't short" {
  var game = switched_on(:brood)
  expect additions(game, until: 170) == [1700]
  expect supplies_at(edit game, 170).1 == 7
}

test "turning the switch on adds just enough at once, and turning it off takes nothing back" {
  // The two that are storing want 70 between them. The third isn't full enough, and the fourth is
  // grown.
  bodies = [Body(2, 800), Body(3, 2000), Body(4, 799), Body(5, 2000)]
  (water, stock, after): (Size, Size, (Int, Int)) = each(
    (70, 5, (70, 5)),
    (69, 5, (99, 4)),
    (40, 5, (70, 4)),
    (39, 5, (99, 3)),
    (0, 2, (60, 0)),
    (0, 0, (0, 0)),
  )

  var aquarium = Aquarium(tank_of(bodies, [], water: water), stock)
  for is_on in [true, false, true] {
    expect aquarium.set_topping_up(is_on) and supplies(aquarium) == after
  }
}

// This is the keeper whom the switch stands in for.
fn add_while_a_card_is_short(edit game: Game) {
  loop {
    tank = game.aquarium.tank
    is_short = any who in 0..tank.crayfish.size { outlook.is_short_of_minerals(tank, who) }
    if not is_short or not game.make(:add_cuttlebone) { return }
  }
}

test "the switch plays as a keeper would who added one whenever a card said to" (
  chapter: Chapter?,
  seed: u32,
) {
  var dice = random.new(seed)
  var by_hand = if chapter is some(it) { Game(it) } else { draw_crowd(edit dice) }
  var switched = copy by_hand
  for _ in 0..8 {
    is_on = dice.below(3) > 0
    expect switched.make(:set_topping_up(is_on))
    if is_on { add_while_a_card_is_short(edit by_hand) }
    for _ in 0..dice.below(600) {
      expect switched.aquarium == Aquarium { ..by_hand.aquarium, is_topping_up: is_on }
      if dice.below(40) == 0 {
        var same_dice = copy dice
        meddle(edit switched, edit dice)
        meddle(edit by_hand, edit same_dice)
      } else {
        expect switched.tick() == by_hand.tick()
      }

      if is_on { add_while_a_card_is_short(edit by_hand) }
    }
  }

  expect switched.make(:set_topping_up(false)) and switched == by_hand
}

test "the switch is saved with the game, and is off in one that an earlier version saved" {
  game = switched_on(:lefty)
  expect json.try_decode<Game>(json.encode(game)) == game
  earlier = as_saved_before_the_switch(Game(:lefty))
  expect not earlier.contains("topping")
  expect json.try_decode<Game>(earlier)?.aquarium.is_topping_up == false
}
