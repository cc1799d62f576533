import ./body { Body, Fullness }
import ./fixtures { tank_of }
import ./pecking

test "each crayfish's outlook follows from the cave that it gets" {
  var tank = tank_of([Body(3, 0), Body(3, 0), Body(2, 0), Body(5, 0)], [:coconut, :teacup])
  pecking.choose_homes(edit tank)
  expect List.filled_by(4, who => outlook_of(tank, who))
    == [:safe(0), :too_tight(1), :homeless(1), :grown]
  expect List.filled_by(3, who => ticks_until_molt(tank, who)) == [1600, 1800, 2000]
}

test "a crayfish that no doorway suits has no rival to blame" {
  var tank = tank_of([Body(4, 0), Body(2, 0)], [:teacup])
  pecking.choose_homes(edit tank)
  expect outlook_of(tank, 0) == :homeless(none)
}

test "only those who are storing minerals count toward a shortfall" {
  tank = tank_of([Body(3, 800), Body(1, 900), Body(4, 799)], [], water: 25)
  expect mineral_shortfall(tank) == 40 + 20 - 25
  expect is_short_of_minerals(tank, 0) and not is_short_of_minerals(tank, 2)
}

test "the time until a molt is the time that it takes" (fullness: Fullness, meals: [Bool; 2]) {
  var tank = tank_of([Body(2, fullness)], [])
  for is_fed in meals { _ = is_fed and tank.feed(0) }
  promised = ticks_until_molt(tank, 0)
  var ticks = 0
  while tank.crayfish[0].body.fullness < 2000 {
    tank.nourish(0)
    ticks += 1
  }

  expect ticks == promised
}
