import ./body { Body }
import ./fixtures { game_of, tank_of }
import ./keepers { play }

test "a careful keeper can win every star" {
  expect play(each(Chapter.all), :careful).stars() == Star.all
}

test "after the first chapter, feeding everyone at once costs a claw" {
  game = play(each(Chapter.all[1..]), :hasty)
  expect game.claws_lost() > 0 and not game.stars().has(:unhurt)
}

test "a neglected tank wins no star, but every claw grows back in the end" {
  game = play(each(Chapter.all), :absent)
  expect game.finished_on is not none and game.stars().is_empty()
  expect game.aquarium.tank.crayfish.all(one => one.body.left_claw + one.body.right_claw == 6)
}

test "the calendar stops when the game is over" {
  var game = play(:lodgers, :careful)
  for _ in 0..3000 { _ = game.tick() }
  expect game.day() == 3 and game.stars() == Star.all
}

test "the star for time is still there on the last day, and gone the morning after" {
  var game = Game(:lodgers)
  for _ in 0..1499 { _ = game.tick() }
  expect game.day() == 5 and game.meets(:punctual)
  _ = game.tick()
  expect not game.meets(:punctual)
}

test "the star for shells takes as many as the chapter asks for, and not one fewer" {
  var game = game_of(tank_of([Body(1, 2000), Body(1, 2000)], []), chapter: :lodgers)
  while game.aquarium.tank.shells.size < 2 { _ = game.tick() }
  expect game.make(:display_shell(0)) and not game.meets(:collector)
  expect game.make(:display_shell(1)) and game.meets(:collector)
}

test "the game isn't over until the last shell has been kept or eaten" {
  var game = game_of(tank_of([Body(4, 1600)], [:flowerpot]))
  while game.adults() == 0 { _ = game.tick() }
  expect game.finished_on is none and game.display_shell(0)
  _ = game.tick()
  expect game.finished_on == 1
}

type Few = Int where 0 <= it <= 14

type Whim =
  | feed(Few)
  | drop(Spot)
  | add_cuttlebone
  | switch(Bool)
  | swap(Few, Den)
  | slide(Few, i16)
  | display(Few)
  | leave(Few)

fn act_on(edit game: Game, whim: Whim) -> Bool {
  tank = game.aquarium.tank
  (crayfish, caves, shells) = (tank.crayfish.size, tank.caves.size, tank.shells.size)
  match whim {
    :feed(who) => game.make(:feed(who % crayfish))
    :drop(spot) => game.make(:drop_pellet(floor.nearest_spot(spot.x, spot.y)))
    :add_cuttlebone => game.make(:add_cuttlebone)
    :switch(is_on) => game.make(:set_topping_up(is_on))
    :swap(cave, den) => game.make(:swap_cave(cave % caves, den))
    :slide(cave, x) => game.make(:slide_cave(cave % caves, x))
    :display(back) => back < shells and game.make(:display_shell(shells - 1 - back))
    :leave(back) => back < shells and game.make(:leave_shell(shells - 1 - back))
  }
}

// Works out a crayfish's size and claws from the diary alone.
fn expect_diary_explains(game: Game, who: Size) {
  arrival = game.chapter.aquarium().tank.crayfish[who].body
  var size = arrival.size
  var molts_owed: List<Int> = if arrival.left_claw == 0 { [3] } else { [] }
  for entry in game.diary {
    if entry.event is :pinched(victim, _) and victim == who { molts_owed.push(3) }
    if entry.event is :molted(owner, _, _) and owner == who {
      size += 1
      molts_owed = molts_owed.map(owed => max(owed - 1, 0))
    }
  }

  body = game.aquarium.tank.crayfish[who].body
  expect body.size == size
  expect 6 - body.left_claw - body.right_claw == molts_owed.sum()
}

test "whatever the keeper does, the diary explains every size and claw" (
  chapter: Chapter,
  whims: [Whim; 24],
) {
  var game = Game(chapter)
  for whim in whims {
    before = copy game
    if not act_on(edit game, whim) { expect game == before }
    for _ in 0..120 { _ = game.tick() }
    tank = game.aquarium.tank
    for who in 0..tank.crayfish.size { expect_diary_explains(game, who) }
    for i in 1..tank.caves.size { expect tank.caves[i].x - tank.caves[i - 1].x >= 230 }
  }
}

// The second one hardens at the given tick, and its shell lies about for a while after.
test "the day of finishing is that of the tick at which the last one hardens" {
  (hardens_at, day) = each((599, 2), (600, 3))
  ticks_lying = each(0, 1, 400)
  var game = game_of(tank_of([Body(4, 1600), Body(4, 1800 - hardens_at)], [:flowerpot, :log]))
  for _ in 0..hardens_at {
    expect game.adults() < 2
    _ = game.tick()
  }

  expect game.adults() == 2 and game.day() == day and game.finished_on is none
  for _ in 0..ticks_lying { _ = game.tick() }
  for which in 0..2 { _ = game.make(:display_shell(which)) }
  _ = game.tick()
  expect game.finished_on == day and game.diary.all(entry => entry.day <= day)
}
