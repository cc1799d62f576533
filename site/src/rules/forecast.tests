import random
import ./chapter { Chapter }
import ./concern
import ./fixtures { draw_crowd, meddle }
import ./game { Game }
import ./timeline { Row, Spell }

test "trying a meal shows what the timeline does once that meal is given" (seed: u32) {
  var dice = random.new(seed)
  var game = draw_crowd(edit dice)
  for _ in 0..3 {
    for who, tried in of(game.aquarium).after_meals {
      var fed = copy game
      expect tried == if fed.make(:feed(who)) { some(of(fed.aquarium).left_alone) } else { none }
    }

    for _ in 0..dice.below(400) { _ = game.tick() }
    meddle(edit game, edit dice)
  }
}

// Who is pinched in the next minute of the game itself, from the first to the last.
fn pinched_within_a_minute(take game: Game) -> List<Size> {
  var pinches = List<(Int, Size)>()
  for at in 0..600 {
    for event in game.tick() {
      if event is :pinched(who, _) { pinches.push((at, who)) }
    }
  }

  pinches.sorted().map(it => it.1)
}

fn real_victim(take game: Game, eater: Size) -> Size? {
  doomed = pinched_within_a_minute(game)
  if not game.make(:feed(eater)) { return none }
  pinched_within_a_minute(game).first_where(who => not doomed.has(who))
}

test "a meal is warned of just when it would cost a claw, and is then never advised" (
  chapter: Chapter,
  seed: u32,
) {
  var dice = random.new(seed), game = Game(chapter)
  for _ in 0..5 {
    for _ in 0..dice.below(500) { _ = game.tick() }
    for _ in 0..dice.below(4) { meddle(edit game, edit dice) }
    _ = game.make(:add_cuttlebone)
    ahead = of(game.aquarium)
    victims = List.filled_by(game.aquarium.tank.crayfish.size, who => real_victim(game, who))
    expect List.filled_by(victims.size, who => ahead.meal_victim(who)) == victims
    if concern.chief_concern(game.aquarium, ahead.costly_meals()) is :worth_feeding(who) {
      expect victims[who] is none
    }
  }
}

fn losing_at(ticks: [Int?]) -> Timeline {
  rows = ticks.map(at => Row {
    spells: [Spell { from: 0, until: 200, claw_lost_at: at }],
    is_grown: false,
  })

  Timeline { rows }
}

test "the warning passes over one that loses a claw anyway, and names the first of the rest" {
  fed = losing_at([50, 90, 70, 70])
  ahead = Forecast { left_alone: losing_at([150, none, none, none]), after_meals: [fed, none] }
  expect ahead.meal_victim(0) == 2 and ahead.costly_meals() == [0]
}
