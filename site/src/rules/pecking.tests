import ./cave { Den }
import ./fixtures { molt, tank_of }

fn homes_in(edit tank: Tank) -> List<Size?> {
  choose_homes(edit tank)
  tank.crayfish.map(one => one.home)
}

test "size decides the order, but a lost claw costs more than a size" {
  tank = tank_of([Body(2, 0), Body(3, 0, left_claw: 0), Body(3, 0), Body(2, 0)], [])
  expect order(tank.crayfish) == [2, 0, 3, 1]
}

test "a molt sends a crayfish to the bottom, and hardening can take it to the top" {
  var tank = tank_of([Body(3, 1900), Body(3, 0), Body(1, 0)], [])
  molt(edit tank, 0)
  expect order(tank.crayfish) == [1, 2, 0]
  for _ in 0..200 { tank.nourish(0) }
  expect order(tank.crayfish) == [0, 1, 2]
}

test "a crayfish picks the snuggest cave with room to grow, or else one that just fits" {
  var roomy = tank_of([Body(3, 0)], [:teacup, :log, :coconut, :pipe])
  expect homes_in(edit roomy) == [2]
  var tight = tank_of([Body(3, 0)], [:pipe, :teacup])
  expect homes_in(edit tight) == [1]
}

test "a stronger crayfish takes the cave, unless the doorway keeps it out" {
  var shared = tank_of([Body(2, 0), Body(4, 0)], [:coconut])
  expect homes_in(edit shared) == [none, 0]
  var narrow = tank_of([Body(2, 0), Body(4, 0)], [:teacup])
  expect homes_in(edit narrow) == [0, none]
}

test "a soft crayfish keeps its cave from a stronger one, and an adult wants none" {
  var tank = tank_of([Body(2, 1600), Body(4, 0), Body(5, 0)], [:flowerpot])
  expect tank.enter(0, 0)
  molt(edit tank, 0)
  expect homes_in(edit tank) == [0, none, none]
}

test "between two caves alike, a crayfish stays where it lives, or picks one where nobody does" {
  var tank = tank_of([Body(3, 0), Body(2, 0)], [:coconut, :coconut, :coconut])
  tank.set_homes([2, 1])
  expect homes_in(edit tank) == [2, 1]
  tank.set_homes([none, 0])
  expect homes_in(edit tank) == [1, 0]
}

type YoungSize = Int where 1 <= it <= 4

test "nobody goes without while a weaker one has a cave that would do" (
  sizes: [YoungSize; 4],
  dens: [Den; 3],
) {
  var tank = tank_of(sizes.map(size => Body(size, 0)), dens)
  homes = homes_in(edit tank)
  expect homes_in(edit tank) == homes
  for who, size in sizes {
    if homes[who] is some(cave) {
      expect size <= dens[cave].doorway and homes.count(home => home == cave) == 1
      continue
    }

    for cave, den in dens {
      if den.doorway < size { continue }
      holder = homes.find(cave) else panic("a cave that fits stands empty")
      expect sizes[holder] >= size
    }
  }
}
