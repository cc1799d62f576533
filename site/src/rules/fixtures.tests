// Tanks for tests, built from just the numbers that matter.
import json { Json }
import random
import ./aquarium { Aquarium }
import ./body { Body }
import ./cave { Cave, Den }
import ./chapter { Chapter }
import ./crayfish { Crayfish }
import ./floor
import ./game { Game }
import ./pecking
import ./tank { Tank }

// The crayfish are named A, B and so on, and stand in a row in front of the caves.
pub fn tank_of(bodies: [Body], dens: [Den], water: Size = 500) -> Tank {
  crayfish = List.filled_by(bodies.size, who => {
    Crayfish("{Char(u8(65 + who))}", :blue, bodies[who], floor.nearest_spot(200 + 250 * who, 100))
  })

  caves = List.filled_by(dens.size, i => Cave { den: dens[i], x: 200 + 250 * i })
  Tank(crayfish, caves, water)
}

// Nourishes one crayfish until it sheds where it stands, unless it has finished growing.
pub fn molt(edit tank: Tank, who: Size) {
  while tank.crayfish[who].body.is_growing() and not tank.shed_if_ready(who) { tank.nourish(who) }
}

data SavedGame is Json { chapter: Chapter, aquarium: Aquarium }

// A game can begin only with its chapter's own tank, so this one is read as if it had been saved.
pub fn game_of(tank: Tank, chapter: Chapter = :lodgers) -> Game {
  saved = json.encode(SavedGame { chapter, aquarium: Aquarium(tank, 0) })
  json.try_decode<Game>(saved) else panic("no game can have this tank")
}

// A new game, with "Add it for me" on.
pub fn switched_on(chapter: Chapter) -> Game {
  var game = Game(chapter)
  expect game.make(:set_topping_up(true))
  game
}

// Earlier versions had no "Add it for me", and otherwise saved a game just as this one does.
pub fn as_saved_before_the_switch(game: Game) -> Text {
  json.encode(game).replace(`,"is_topping_up":false`, "")
}

// Lets the tank's clock run on to this second.
pub fn run_to(edit game: Game, second: Int) {
  while game.aquarium.tank.ticks < 10 * second { _ = game.tick() }
}

// Up to five crayfish, some of them grown and the rest near a molt, in and out of any of the caves.
pub fn draw_crowd(edit dice: random.Rng) -> Game {
  bodies = List.filled_by(1 + dice.below(5), _ => Body(1 + dice.below(5), 1300 + dice.below(701)))
  dens = List.filled_by(1 + dice.below(3), _ => Den.all[dice.below(5)])
  var tank = tank_of(bodies, dens, water: dice.below(200))
  for who in 0..bodies.size { _ = tank.enter(who, dice.below(dens.size)) }
  game_of(tank)
}

// The crayfish are of any size, some are soft or short of a claw, and many are equally full.
pub fn draw_tank(edit dice: random.Rng) -> Tank {
  bodies = List.filled_by(1 + dice.below(5), _ => {
    left_claw = if dice.chance(0.3) { dice.below(3) } else { body.whole_claw }
    Body(1 + dice.below(5), 200 * dice.below(11), left_claw)
  })

  var tank = tank_of(bodies, List.filled_by(1 + dice.below(3), _ => Den.all[dice.below(7)]))
  for who in 0..bodies.size {
    _ = tank.enter(who, dice.below(tank.caves.size))
    if dice.chance(0.25) { molt(edit tank, who) }
    if dice.chance(0.1) { molt(edit tank, who) }
    if dice.chance(0.3) { tank.nourish(who) }
    for _ in 0..dice.below(3) { _ = tank.feed(who) }
  }

  pecking.choose_homes(edit tank)
  tank
}

pub fn meddle(edit game: Game, edit dice: random.Rng) {
  (crayfish, caves) = (game.aquarium.tank.crayfish.size, game.aquarium.tank.caves.size)
  _ = game.make(match dice.below(5) {
    0 => :feed(dice.below(crayfish))
    1 => :drop_pellet(floor.nearest_spot(dice.below(1200), dice.below(200)))
    2 => :add_cuttlebone
    3 => :swap_cave(dice.below(caves), Den.all[dice.below(7)])
    else => :slide_cave(dice.below(caves), dice.below(1200))
  })
}
