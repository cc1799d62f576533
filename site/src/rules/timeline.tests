import random
import ./body { Body }
import ./chapter { Chapter }
import ./fixtures { draw_crowd, game_of, meddle, run_to, switched_on, tank_of }
import ./game { Game }

type Plight = hard | in_the_open | in_cave(Size)

fn plight_shown(row: Row, at: Int) -> Plight {
  spell = row.spells.first_where(it => it.from <= at < it.until) else return :hard
  if spell.refuge is some(refuge) and refuge.from <= at {
    :in_cave(refuge.cave)
  } else {
    :in_the_open
  }
}

fn plight_of(one: Crayfish) -> Plight {
  if not one.body.is_soft() { return :hard }
  :in_cave(one.inside else return :in_the_open)
}

// Plays the minute out in the game itself, and compares each tick and its events with the timeline.
fn expect_comes_true(take game: Game) {
  shown = of(game.aquarium)
  var molts = shown.rows.map(_ => List<Int>()), losses = List<(Int, Size)>()
  for at in 0..=600 {
    for event in if at == 0 { [] } else { game.tick() } {
      if event is :molted(who, _, _) { molts[who].push(at) }
      if event is :pinched(who, _) { losses.push((at, who)) }
    }

    expect shown.rows.map(row => plight_shown(row, at))
      == game.aquarium.tank.crayfish.map(plight_of)
  }

  for who, row in shown.rows {
    expect row.spells.map(it => it.from).filter(at => at > 0) == molts[who]
    expect row.next_molt() == molts[who].first()
    expect row.spells.filter_map(it => it.claw_lost_at)
      == losses.filter(it => it.1 == who).map(it => it.0)
    expect row.spells.all(
      spell => spell.claw_lost_at is not some(at) or spell.from < at <= spell.until
    )
  }

  expect shown.first_loss().map(loss => (loss.at, loss.who)) == losses.sorted().first()
}

test "in any crowd, what the timeline shows happens, and nothing else does" (seed: u32) {
  var dice = random.new(seed)
  var game = draw_crowd(edit dice)
  for _ in 0..4 {
    expect_comes_true(game)
    for _ in 0..dice.below(150) { _ = game.tick() }
    meddle(edit game, edit dice)
  }
}

test "all through a game, what the timeline shows happens" (chapter: Chapter, seed: u32) {
  var dice = random.new(seed), game = Game(chapter)
  for _ in 0..6 {
    for _ in 0..dice.below(600) { _ = game.tick() }
    for _ in 0..dice.below(8) { meddle(edit game, edit dice) }
    expect_comes_true(game)
  }
}

test "the timeline counts the cuttlebones that the switch will add" (chapter: Chapter, seed: u32) {
  var dice = random.new(seed), game = switched_on(chapter)
  for _ in 0..4 {
    for _ in 0..dice.below(900) { _ = game.tick() }
    for _ in 0..dice.below(8) { meddle(edit game, edit dice) }
    expect_comes_true(game)
  }
}

test "a molt that's exactly a minute away counts, and one a tick later doesn't" {
  (fullness, molt): (Int, Int?) = each((1400, some(600)), (1399, none))
  expect of(game_of(tank_of([Body(2, fullness)], [])).aquarium).rows[0].next_molt() == molt
}

test "a claw that's lost exactly a minute away counts, and one a tick later doesn't" {
  var game = Game(:lodgers)
  var lost_at = 0
  var ahead = copy game
  while ahead.claws_lost() == 0 {
    _ = ahead.tick()
    lost_at += 1
  }

  for _ in 0..lost_at - 601 { _ = game.tick() }
  expect of(game.aquarium).first_loss() is none
  _ = game.tick()
  expect of(game.aquarium).first_loss() == Loss { who: 0, at: 600 }
}

test "a well-fed crayfish can be soft twice in a minute" {
  var game = game_of(tank_of([Body(1, 2000)], [:grotto]))
  run_to(edit game, 21)
  for _ in 0..6 {
    expect game.make(:drop_pellet(game.aquarium.tank.crayfish[0].spot))
  }

  expect of(game.aquarium).rows[0].spells.size == 2
  expect_comes_true(game)
}

test "of claws that are lost at the same tick, the first is that of the earlier card" {
  rows = [70, 61, 61].map(at => Row {
    spells: [Spell { from: 0, until: 200, claw_lost_at: at }],
    is_grown: false,
  })

  expect Timeline { rows }.first_loss() == Loss { who: 1, at: 61 }
}
