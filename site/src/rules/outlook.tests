import random
import ./body { Body, Fullness }
import ./cave { Cave }
import ./fixtures { draw_crowd, meddle, tank_of }
import ./pecking

test "each crayfish's outlook follows from the cave that it gets" {
  var tank = tank_of([Body(3, 0), Body(3, 0), Body(2, 0), Body(5, 0)], [:coconut, :teacup])
  pecking.choose_homes(edit tank)
  expect List.filled_by(4, who => outlook_of(tank, who))
    == [:safe(0), :too_tight(1), :homeless(1), :grown]
  expect List.filled_by(3, who => ticks_until_molt(tank, who)) == [1600, 1800, 2000]
}

test "a crayfish that no doorway suits has no rival to blame" {
  var tank = tank_of([Body(4, 0), Body(2, 0)], [:teacup])
  pecking.choose_homes(edit tank)
  expect outlook_of(tank, 0) == :homeless(none)
}

test "only those who are storing minerals count toward a shortfall" {
  tank = tank_of([Body(3, 800), Body(1, 900), Body(4, 799)], [], water: 25)
  expect mineral_shortfall(tank) == 40 + 20 - 25
  expect is_short_of_minerals(tank, 0) and not is_short_of_minerals(tank, 2)
}

test "the time until a molt is the time that it takes" (fullness: Fullness, meals: [Bool; 2]) {
  var tank = tank_of([Body(2, fullness)], [])
  for is_fed in meals { _ = is_fed and tank.feed(0) }
  promised = ticks_until_molt(tank, 0)
  var ticks = 0
  while tank.crayfish[0].body.fullness < 2000 {
    tank.nourish(0)
    ticks += 1
  }

  expect ticks == promised
}

// The cave that a crayfish has been promised, if it's full enough and has its minerals.
fn cave_to_shed_in(tank: Tank, who: Size) -> Cave? {
  of = tank.crayfish[who].body
  :safe(cave) = outlook_of(tank, who) else return none
  if of.fullness >= 1600 and of.stored >= 10 * (of.size + 1) { tank.caves[cave] } else { none }
}

// The longest walk takes 13 seconds, and a mouthful takes two.
test "whoever has room to molt sheds in that cave, within 15 seconds of being ready" (seed: u32) {
  var dice = random.new(seed)
  var game = draw_crowd(edit dice)
  var ticks_waited = List.filled(5, 0)
  for _ in 0..600 {
    before_move = copy game.aquarium.tank
    if dice.chance(0.02) { meddle(edit game, edit dice) }
    was = copy game.aquarium.tank
    _ = game.tick()
    for who, one in game.aquarium.tank.crayfish {
      has_shed = one.body.size != was.crayfish[who].body.size
      if has_shed and outlook_of(was, who) is :safe(cave) { expect one.inside == cave }

      goal = cave_to_shed_in(game.aquarium.tank, who)
      is_still_waiting = goal is not none and goal == cave_to_shed_in(before_move, who)
      ticks_waited[who] = if is_still_waiting { ticks_waited[who] + 1 } else { 0 }
      expect ticks_waited[who] <= 150
    }
  }
}
