import ./body { Body }
import ./fixtures { game_of, molt, tank_of }
import ./outlook

fn press(edit adviser: Adviser, edit game: Game, which: Size, den: Den) {
  expect adviser.swap_cave(edit game, which, den)
}

// Lets time go by as the page does, and returns how many ticks passed before the adviser let go.
fn ticks_held(edit adviser: Adviser, edit game: Game, most: Int = 200) -> Int {
  for ticks in 0..most {
    if adviser.errand is none { return ticks }
    for event in game.tick() { adviser.hear(event) }
    adviser.look_again(game.aquarium.tank)
  }

  most
}

test "each press on the way gives the keeper exactly ten seconds more" {
  var adviser = Adviser(), game = game_of(tank_of([Body(4, 1500)], [:pipe]))
  press(edit adviser, edit game, 0, :teacup)
  expect ticks_held(edit adviser, edit game, most: 99) == 99
  press(edit adviser, edit game, 0, :coconut)
  expect ticks_held(edit adviser, edit game) == 100
}

test "a press starts nothing while the line is asking for something else" {
  var adviser = Adviser(), game = game_of(tank_of([Body(4, 1500)], [:pipe], water: 0))
  expect adviser.chief_concern(game.aquarium, []) == :out_of_cuttlebone
  expect remedy.best_remedy(game.aquarium.tank)?.dens == [:flowerpot]
  press(edit adviser, edit game, 0, :teacup)
  expect adviser.chief_concern(game.aquarium, []) == :out_of_cuttlebone
}

test "it lets go when one that has already lost its room becomes just as full" {
  tank = tank_of([Body(4, 1970), Body(2, 2000)], [:flowerpot], water: 0)
  var adviser = Adviser(), game = game_of(tank)
  press(edit adviser, edit game, 0, :coconut)
  expect ticks_held(edit adviser, edit game) == 30
}

test "it holds on though a fuller crayfish has room halfway, and will lose it again" {
  tank = tank_of([Body(4, 1700), Body(2, 1750)], [:pipe], water: 0)
  var game = game_of(tank)
  for_a = Remedy { who: 0, dens: [:flowerpot], had_room: [], losers: [] }
  var adviser = Adviser { errand: Errand { remedy: for_a, pressed_at: 0 } }
  press(edit adviser, edit game, 0, :teacup)
  expect outlook.outlook_of(game.aquarium.tank, 1) is :safe(_)
  expect ticks_held(edit adviser, edit game) == 100
}

test "it lets go when someone soft crawls into a cave that's still to change" {
  var tank = tank_of([Body(1, 2000), Body(4, 1700)], [:pipe])
  molt(edit tank, 0)
  expect tank.pinch(0)
  var adviser = Adviser(), game = game_of(tank)
  expect game.make(:display_shell(0))
  press(edit adviser, edit game, 0, :teacup)
  expect 0 < ticks_held(edit adviser, edit game) < 100
  expect game.aquarium.tank.is_locked(0)
}

test "of all that happens in the tank, only a meal, a molt or a hardening makes it let go" {
  (event, lets_go): (Event, Bool) = each(
    (:ate(0), true),
    (:shell_eaten(0, 0), true),
    (:molted(0, 2, :roomy), true),
    (:hardened(0), true),
    (:grew_up(0), true),
    (:shell_eaten(0, none), false),
    (:shell_displayed(0), false),
    (:morning, false),
    (:pinched(0, 1), false),
    (:evicted(0, 1), false),
    (:took_the_top(0), false),
  )

  var adviser = Adviser(), game = game_of(tank_of([Body(4, 1500)], [:pipe]))
  press(edit adviser, edit game, 0, :teacup)
  adviser.hear(event)
  expect (adviser.errand is none) == lets_go
}
