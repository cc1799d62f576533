import ./body { Body }
import ./fixtures { game_of, molt, tank_of }
import ./outlook
import ./play { Play }

fn press(edit play: Play, which: Size, den: Den) { expect play.make(:swap_cave(which, den)) }

// Lets time go by, and returns how many ticks passed before the adviser let go.
fn ticks_held(edit play: Play, most: Int = 200) -> Int {
  for ticks in 0..most {
    if play.adviser.errand is none { return ticks }
    _ = play.tick()
  }

  most
}

test "each press on the way gives the keeper exactly ten seconds more" {
  var play = Play(game_of(tank_of([Body(4, 1500)], [:pipe])))
  press(edit play, 0, :teacup)
  expect ticks_held(edit play, most: 99) == 99
  press(edit play, 0, :coconut)
  expect ticks_held(edit play) == 100
}

test "a press starts nothing while the line is asking for something else" {
  var play = Play(game_of(tank_of([Body(4, 1500)], [:pipe], water: 0)))
  expect play.adviser.chief_concern(play.game.aquarium, []) == :out_of_cuttlebone
  expect remedy.best_remedy(play.game.aquarium.tank)?.dens == [:flowerpot]
  press(edit play, 0, :teacup)
  expect play.adviser.chief_concern(play.game.aquarium, []) == :out_of_cuttlebone
}

test "it lets go when one that has already lost its room becomes just as full" {
  tank = tank_of([Body(4, 1970), Body(2, 2000)], [:flowerpot], water: 0)
  var play = Play(game_of(tank))
  press(edit play, 0, :coconut)
  expect ticks_held(edit play) == 30
}

test "it holds on though a fuller crayfish has room halfway, and will lose it again" {
  // A is nearer its molt, but B is fuller with its two meals.
  var play = Play(game_of(tank_of([Body(4, 2000), Body(2, 1300)], [:pipe], water: 0)))
  expect play.make(:feed(1)) and play.make(:feed(1))
  press(edit play, 0, :teacup)
  expect play.adviser.change_held()
    == Remedy { who: 0, dens: [:flowerpot], had_room: [], losers: [] }
  expect outlook.outlook_of(play.game.aquarium.tank, 1) is :safe(_)
  expect ticks_held(edit play) == 100
}

test "it lets go when someone soft crawls into a cave that's still to change" {
  var tank = tank_of([Body(1, 2000), Body(4, 1700)], [:pipe])
  molt(edit tank, 0)
  expect tank.pinch(0)
  var play = Play(game_of(tank))
  expect play.make(:display_shell(0))
  press(edit play, 0, :teacup)
  expect 0 < ticks_held(edit play) < 100
  expect play.game.aquarium.tank.is_locked(0)
}

test "of all that happens in the tank, only a meal, a molt or a hardening makes it let go" {
  (event, lets_go): (Event, Bool) = each(
    (:ate(0), true),
    (:shell_eaten(0, 0), true),
    (:molted(0, 2, :roomy), true),
    (:hardened(0), true),
    (:grew_up(0), true),
    (:shell_eaten(0, none), false),
    (:shell_displayed(0), false),
    (:morning, false),
    (:pinched(0, 1), false),
    (:evicted(0, 1), false),
    (:took_the_top(0), false),
  )

  var play = Play(game_of(tank_of([Body(4, 1500)], [:pipe])))
  press(edit play, 0, :teacup)
  var adviser = copy play.adviser
  adviser.hear(event)
  expect (adviser.errand is none) == lets_go
}
