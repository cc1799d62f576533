import ./body { Body }
import ./fixtures { molt }

// Pip, of size 2, and Bruno, of size 4, beside a clay pipe and a coconut.
fn small_tank(water: Size = 100) -> Tank {
  crayfish = [
    Crayfish("Pip", :blue, Body(2, 1550), Spot { x: 300, y: 100 }),
    Crayfish("Bruno", :red, Body(4, 0), Spot { x: 900, y: 100 }),
  ]

  Tank(crayfish, [Cave { den: :pipe, x: 300 }, Cave { den: :coconut, x: 800 }], water)
}

// Returns how full Pip was when it shed, if it did.
fn wait_for_molt(edit tank: Tank) -> Int? {
  for _ in 0..500 {
    tank.nourish(0)
    fullness = tank.crayfish[0].body.fullness
    if tank.shed_if_ready(0) { return fullness }
  }

  none
}

test "a cave takes one crayfish, and only one that fits its doorway" {
  var tank = small_tank()
  expect not tank.enter(1, 0)
  expect tank.enter(1, 1)
  expect not tank.enter(0, 1)
  expect tank.enter(0, 0)
}

test "a crayfish that molts in a roomy cave can't be pinched, moved or turned out" {
  var tank = small_tank()
  expect tank.enter(0, 1)
  expect wait_for_molt(edit tank) == 1600
  tank.walk(0, Spot { x: 100, y: 100 })
  expect not tank.replace_cave(1, Cave { den: :log, x: 800 })
  expect not tank.pinch(0)
  expect tank.crayfish[0].inside == 1
}

test "a crayfish that molts in a tight cave is too big for it, and can lose one claw" {
  var tank = small_tank()
  expect tank.enter(0, 0)
  expect wait_for_molt(edit tank) == 1800
  expect not tank.enter(0, 0)
  expect tank.pinch(0)
  expect not tank.pinch(0)
  expect (tank.crayfish[0].body.left_claw, tank.crayfish[0].body.right_claw) == (0, 3)
}

test "a crayfish waits for minerals, and then sheds wherever it is" {
  var tank = small_tank(water: 29)
  expect wait_for_molt(edit tank) is none
  tank.dissolve_cuttlebone()
  expect wait_for_molt(edit tank) == 2000
  expect tank.water == 29
}

test "an eaten shell gives its minerals back once, and a displayed one never does" {
  var tank = small_tank()
  _ = wait_for_molt(edit tank)
  var other = copy tank
  expect tank.water == 70
  expect tank.settle_shell(0, :eaten) and not tank.settle_shell(0, :eaten)
  expect not tank.settle_shell(0, :displayed)
  expect tank.water == 90

  expect other.settle_shell(0, :displayed) and not other.settle_shell(0, :eaten)
  expect other.water == 70
}

test "swapping a cave turns out its hard occupant" {
  var tank = small_tank()
  expect tank.enter(1, 1)
  expect tank.replace_cave(1, Cave { den: :teacup, x: 800 })
  expect tank.occupant(1) is none
}

test "a claw is lost to each of two molts, and each shell has the claws that its owner had" {
  var tank = small_tank(water: 200)
  for _ in 0..3 {
    molt(edit tank, 0)
    _ = tank.pinch(0)
    expect not tank.pinch(0)
  }

  expect tank.shells.map(shell => (shell.size, shell.left_claw, shell.right_claw))
    == [(2, 3, 3), (3, 0, 3), (4, 1, 0)]
  expect (tank.crayfish[0].body.left_claw, tank.crayfish[0].body.right_claw) == (2, 1)
}

test "a crayfish with a roomy home sheds in no other cave, until that home is lost or narrowed" {
  var tank = small_tank()
  expect tank.replace_cave(0, Cave { den: :teacup, x: 300 }) and tank.enter(0, 1)
  tank.set_homes([0, none])
  expect wait_for_molt(edit tank) is none and tank.crayfish[0].body.fullness == 2000
  if each(true, false) {
    tank.set_homes([none, none])
  } else {
    expect tank.replace_cave(0, Cave { den: :pipe, x: 300 })
  }

  expect tank.shed_if_ready(0) and tank.crayfish[0].inside == 1
}
