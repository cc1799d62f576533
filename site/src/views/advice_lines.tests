// What the line says in tanks that are set up by hand, without the page.
import ../rules/aquarium { Aquarium }
import ../rules/body { Body }
import ../rules/cave { Den }
import ../rules/concern { Concern }
import ../rules/fixtures { run_to, tank_of }
import ../rules/forecast
import ../rules/game { Game }
import ../rules/pecking
import ../rules/play { Play }
import ../rules/tank { Tank }
import ./advice { advice_on }

pub const for_pellets =
  "is soft in the open! Drop several pellets far from it to draw the others off."

pub fn concern_in(aquarium: Aquarium) -> Concern {
  concern.chief_concern(aquarium, forecast.of(aquarium).costly_meals())
}

// Looking ahead is slow, and only bears on a line that would otherwise suggest a meal.
pub fn line_of(play: Play) -> Text {
  aquarium = play.game.aquarium
  var worry = play.adviser.chief_concern(aquarium, [])
  if worry is :worth_feeding(_) { worry = concern_in(aquarium) }
  advice_on(worry, aquarium.tank)
}

// What the line would say if it turned to those who lack room, with no cuttlebone in stock.
pub fn advice_on_room(tank: Tank, nearest: Size) -> Text {
  advice_on(concern.lack_of_room(Aquarium { tank, cuttlebones: 0 }, nearest), tank)
}

fn advice_for(bodies: [Body], dens: [Den], water: Size = 500, cuttlebones: Size = 0) -> Text {
  var tank = tank_of(bodies, dens, water)
  pecking.choose_homes(edit tank)
  advice_on(concern_in(Aquarium { tank, cuttlebones }), tank)
}

test "the advice says how to get a cave away from a rival" {
  expect advice_for([Body(4, 1400), Body(2, 1700)], [:flowerpot])
    == "B needs room to molt. Use − and + to set the cave to 3. A will lose its room."

  expect advice_for([Body(3, 1400), Body(2, 1700)], [:coconut])
    == "No doorway will help B yet, so don't feed it."
}

test "a molt that's far off is mentioned only when there's nothing else to do" {
  expect advice_for([Body(3, 0), Body(2, 1500)], [:coconut]).starts_with("A has a cave with room")
  expect advice_for([Body(3, 0), Body(2, 1600)], [:coconut]).starts_with("No doorway will help B")
}

test "room is never taken from a crayfish that's just as full" {
  expect advice_for([Body(4, 1700), Body(2, 1700)], [:flowerpot]).starts_with("No doorway")
  expect advice_for([Body(4, 1699), Body(2, 1700)], [:flowerpot]).ends_with("A will lose its room.")
}

test "meals that are being digested count in full, even past 100%" {
  var tank = tank_of([Body(4, 2000), Body(2, 1300)], [:flowerpot])
  pecking.choose_homes(edit tank)
  expect tank.feed(1) and advice_on_room(tank, 1).starts_with("No doorway")
  expect tank.feed(1) and advice_on_room(tank, 1).ends_with("A will lose its room.")
}

test "sparing another's room comes before saving presses" {
  // Two presses on the right cave would do, but would take B's room too. Two changes tie at three.
  best = ["the left cave to 5", "the left cave to 3 and the right cave to 5"]
  line = advice_for([Body(1, 1400), Body(2, 1400), Body(4, 1700)], [:pipe, :teacup])
  expect best.any(
    it => line == "C needs room to molt. Use − and + to set {it}. A will lose its room."
  )
}

test "cuttlebone is suggested only if there's some left" {
  expect advice_for([Body(3, 900)], [:coconut], water: 39, cuttlebones: 1)
    .ends_with("Add a cuttlebone.")
  expect advice_for([Body(3, 900)], [:coconut], water: 39).ends_with("each morning.")
  expect advice_for([Body(3, 1400)], [:coconut], water: 40) == "All is well. Watch the seams."
}

test "a change that's asked for in place of a costly meal is seen through like any other" {
  var game = Game(:soft_water)
  expect game.make(:swap_cave(0, :flowerpot))
  for second in 0..=288 {
    run_to(edit game, second)
    _ = game.make(:add_cuttlebone)
  }

  var play = Play(game)
  expect concern.chief_concern(game.aquarium, []) is :worth_feeding(_)
  expect line_of(play) == "Rust needs room to molt. Use − and + to set the right cave to 4."
  expect play.make(:swap_cave(1, :teacup))
  expect play.adviser.chief_concern(play.game.aquarium, []) is :under_way(_)
}
