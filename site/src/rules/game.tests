import ./body { Body }
import ./cave { Den }
import ./fixtures { tank_of }
import ./floor { Spot }
import ./keepers { play }

test "a careful keeper can win every star" {
  expect play(each(Chapter.all), :careful).stars() == Star.all
}

test "after the first chapter, feeding everyone at once costs a claw" {
  game = play(each(Chapter.all[1..]), :hasty)
  expect game.claws_lost() > 0 and not game.stars().has(:unhurt)
}

test "a neglected tank wins no star, but every claw grows back in the end" {
  game = play(each(Chapter.all), :absent)
  expect game.finished_on is not none and game.stars().is_empty()
  expect game.aquarium.tank.crayfish.all(one => one.body.left_claw + one.body.right_claw == 6)
}

test "the calendar stops when the game is over" {
  var game = play(:lodgers, :careful)
  for _ in 0..3000 { _ = game.tick() }
  expect game.day() == 3 and game.stars() == Star.all
}

test "the star for time is still there on the last day, and gone the morning after" {
  var game = Game(:lodgers)
  for _ in 0..1499 { _ = game.tick() }
  expect game.day() == 5 and game.meets(:punctual)
  _ = game.tick()
  expect not game.meets(:punctual)
}

test "the game isn't over until the last shell has been kept or eaten" {
  var game = Game {
    chapter: :lodgers,
    aquarium: Aquarium(tank_of([Body(4, 1600)], [:flowerpot]), 0),
  }

  while game.adults() == 0 { _ = game.tick() }
  expect game.finished_on is none and game.display_shell(0)
  _ = game.tick()
  expect game.finished_on == 1
}

type Few = Int where 0 <= it <= 14

type Move =
  | feed(Few)
  | drop(Spot)
  | add_cuttlebone
  | swap(Few, Den)
  | slide(Few, i16)
  | display(Few)
  | leave(Few)

fn make(edit game: Game, move: Move) -> Bool {
  edit aquarium = game.aquarium
  (crayfish, caves) = (aquarium.tank.crayfish.size, aquarium.tank.caves.size)
  shells = aquarium.tank.shells.size
  match move {
    :feed(who) => aquarium.tank.feed(who % crayfish)
    :drop(spot) => aquarium.drop_pellet(floor.nearest_spot(spot.x, spot.y))
    :add_cuttlebone => aquarium.add_cuttlebone()
    :swap(cave, den) => aquarium.swap_cave(cave % caves, den)
    :slide(cave, x) => aquarium.slide_cave(cave % caves, x)
    :display(back) => back < shells and game.display_shell(shells - 1 - back)
    :leave(back) => back < shells and aquarium.tank.settle_shell(shells - 1 - back, :left)
  }
}

// Works out a crayfish's size and claws from the diary alone.
fn expect_diary_explains(game: Game, who: Size) {
  arrival = game.chapter.aquarium().tank.crayfish[who].body
  var size = arrival.size
  var molts_owed: List<Int> = if arrival.left_claw == 0 { [3] } else { [] }
  for entry in game.diary {
    if entry.event is :pinched(victim, _) and victim == who { molts_owed.push(3) }
    if entry.event is :molted(owner, _, _) and owner == who {
      size += 1
      molts_owed = molts_owed.map(owed => max(owed - 1, 0))
    }
  }

  body = game.aquarium.tank.crayfish[who].body
  expect body.size == size
  expect 6 - body.left_claw - body.right_claw == molts_owed.sum()
}

test "whatever the keeper does, the diary explains every size and claw" (
  chapter: Chapter,
  moves: [Move; 24],
) {
  var game = Game(chapter)
  for move in moves {
    before = copy game
    if not make(edit game, move) { expect game == before }
    for _ in 0..120 { _ = game.tick() }
    tank = game.aquarium.tank
    for who in 0..tank.crayfish.size { expect_diary_explains(game, who) }
    for i in 1..tank.caves.size { expect tank.caves[i].x - tank.caves[i - 1].x >= 230 }
  }
}
