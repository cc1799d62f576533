// Keepers who play a chapter by themselves, with only the moves that a person has.
import json
import ./cave { Den }
import ./chapter { Chapter }
import ./fixtures { run_to }
import ./game { Game }
import ./positions { positions_of }
import ./tank { Tank }

// An absent keeper only adds cuttlebone, and a hasty one also feeds everyone and sees to the caves.
// A careful one feeds only those who have somewhere to molt, and collects shells.
pub type Keeper = absent | hasty | careful

// The keeper looks in every two seconds, and gives up after sixty days.
pub fn play(chapter: Chapter, keeper: Keeper) -> Game {
  var game = Game(chapter)
  while game.finished_on is none and game.day() <= 60 {
    look_in(edit game, keeper)
    for _ in 0..20 { _ = game.tick() }
  }

  game
}

// The saved text of a careful keeper's game, which wins three stars at its next tick.
pub fn about_to_finish(chapter: Chapter) -> Text {
  game = play(chapter, :careful)
  json.encode(game).replace(",\"finished_on\":{game.day()}", "")
}

// Two Lodgers at 145 seconds, which is late on its last day. Pip hardens a second later, and if its
// shell isn't kept, that's eaten at 152. Bruno's shell has been kept or eaten already.
pub fn nearly_raise_the_lodgers(keeps_shell: Bool) -> Game {
  var game = Game(:lodgers)
  for which in 0..2 {
    expect game.make(:swap_cave(which, :flowerpot))
    expect game.make(:add_cuttlebone) and game.make(:feed(which))
  }

  run_to(edit game, 115)
  expect game.make(:feed(0)) and game.make(:feed(0))
  if keeps_shell { expect game.make(:display_shell(1)) }
  run_to(edit game, 145)
  game
}

fn look_in(edit game: Game, keeper: Keeper) {
  _ = game.make(:add_cuttlebone)
  if keeper == :absent { return }
  arrange_caves(edit game)
  for who in 0..game.aquarium.tank.crayfish.size {
    if keeper == :hasty or has_roomy_home(game.aquarium.tank, who) { _ = game.make(:feed(who)) }
  }

  if keeper == :careful { collect_shells(edit game) }
}

// Small shells cost the fewest minerals, and the last ones aren't needed for anything else.
fn collect_shells(edit game: Game) {
  for which in 0..game.aquarium.tank.shells.size {
    tank = game.aquarium.tank
    if tank.shells[which].fate != :fresh { continue }
    molts_left = tank.crayfish.sum(one => max(5 - one.body.size, 0))
    wanted = game.chapter.shells - game.shells_displayed()
    if wanted > 0 and (tank.shells[which].size <= 2 or molts_left < wanted) {
      _ = game.make(:display_shell(which))
    } else {
      _ = game.make(:leave_shell(which))
    }
  }
}

fn has_roomy_home(tank: Tank, who: Size) -> Bool {
  one = tank.crayfish[who]
  one.home is some(cave) and tank.caves[cave].shelter_for(one.body.size) == :roomy
}

// Tries every choice of doorways, and keeps the one that best houses those nearest to a molt.
fn arrange_caves(edit game: Game) {
  var best = copy game.aquarium
  for choice in 0..4.pow(game.aquarium.tank.caves.size) {
    var trial = copy game.aquarium
    for cave in 0..trial.tank.caves.size {
      den = Den.all[choice / 4.pow(cave) % 4]
      if trial.tank.caves[cave].den != den { _ = trial.swap_cave(cave, den) }
    }

    if safety(trial.tank) > safety(best.tank) { best = trial }
  }

  for which, cave in best.tank.caves {
    if game.aquarium.tank.caves[which] != cave { _ = game.make(:swap_cave(which, cave.den)) }
  }
}

fn safety(tank: Tank) -> List<Bool> {
  positions_of(tank.crayfish)
    .sorted_by(who => -tank.crayfish[who].body.fullness)
    .map(who => has_roomy_home(tank, who))
}
