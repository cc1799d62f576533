import ./body { Body }
import ./cave { Cave, Den }
import ./fixtures { molt, tank_of }

fn aquarium_of(bodies: [Body], dens: [Den]) -> Aquarium { Aquarium(tank_of(bodies, dens), 0) }

fn run(edit aquarium: Aquarium, ticks: Int) -> List<Event> {
  var events = List<Event>()
  for _ in 0..ticks { events.append(tick(edit aquarium)) }
  events
}

fn run_until_molt(edit aquarium: Aquarium) {
  while aquarium.tank.shells.is_empty() { _ = tick(edit aquarium) }
}

test "a restless crayfish goes home, sheds there, and comes out unhurt and on top" {
  var aquarium = aquarium_of([Body(3, 0), Body(3, 1450)], [:coconut, :coconut])
  expect run(edit aquarium, 350).filter(event => event is not :evicted(_, _))
    == [:molted(1, 4, :roomy), :morning, :hardened(1), :took_the_top(1)]
}

test "the first to harden, when everyone is soft, is said to take the top" {
  var aquarium = aquarium_of([Body(3, 1550), Body(2, 1500)], [:coconut, :teacup])
  expect run(edit aquarium, 280).filter(event => event is :took_the_top(_) | :hardened(_))
    == [:took_the_top(1), :hardened(0), :took_the_top(0)]
}

test "crayfish that are ready together shed in the same tick, as far as the minerals go" {
  bodies = [Body(1, 2000), Body(1, 2000), Body(1, 2000)]
  var aquarium = Aquarium(tank_of(bodies, [], water: 59), 0)
  expect run(edit aquarium, 19).is_empty()
  expect run(edit aquarium, 1) == [:molted(0, 2, :open), :molted(1, 2, :open), :took_the_top(2)]
}

test "a crayfish that outgrows its home is pinched" {
  var aquarium = aquarium_of([Body(2, 1600), Body(4, 0)], [:pipe])
  events = run(edit aquarium, 400)
  expect events.has(:molted(0, 3, :tight)) and events.has(:pinched(0, 1))
  expect aquarium.tank.crayfish[0].body.left_claw == 0
}

test "a keeper who widens the doorway in time saves the claw" {
  var aquarium = aquarium_of([Body(2, 1600), Body(4, 0)], [:pipe])
  run_until_molt(edit aquarium)
  _ = run(edit aquarium, 30)
  expect aquarium.swap_cave(0, :teacup)
  expect not run(edit aquarium, 200).has(:pinched(0, 1))
}

test "a soft crayfish crawls past a cave that's too narrow or taken, to one that will do" {
  var tank = tank_of([Body(2, 2000), Body(4, 1400)], [:pipe, :flowerpot, :teacup])
  expect tank.enter(1, 1)
  molt(edit tank, 0)
  var aquarium = Aquarium(tank, 0)
  _ = run(edit aquarium, 40)
  expect instinct.urge_of(aquarium, 0) == :hide(2)
}

test "each molt of a crayfish that's short of a claw tells how many more it will take" {
  var aquarium = aquarium_of([Body(1, 2000, left_claw: 0)], [])
  expect run(edit aquarium, 7000).filter(event => event is :regrew(_, _))
    == [:regrew(0, 2), :regrew(0, 1), :regrew(0, 0)]
}

test "a bully goes for a pellet before it goes for a soft crayfish" {
  var aquarium = aquarium_of([Body(2, 1900), Body(4, 0)], [])
  run_until_molt(edit aquarium)
  _ = run(edit aquarium, 40)
  expect instinct.urge_of(aquarium, 1) == :hunt(0)
  expect aquarium.drop_pellet(Spot { x: 1100, y: 100 })
  expect instinct.urge_of(aquarium, 1) == :eat_pellet(0)
}

test "a pellet feeds only the first crayfish to reach it" {
  var aquarium = aquarium_of([Body(2, 0), Body(4, 0)], [])
  expect aquarium.drop_pellet(Spot { x: 100, y: 100 })
  expect run(edit aquarium, 150) == [:ate(0)]
  expect aquarium.tank.crayfish.map(one => one.body.fullness) == [550, 150]
}

test "a shell is spared for 25 seconds, and then eaten for its minerals" {
  var aquarium = aquarium_of([Body(4, 1600)], [:flowerpot])
  run_until_molt(edit aquarium)
  _ = run(edit aquarium, 249)
  expect aquarium.tank.shells[0].fate == :fresh and aquarium.tank.water == 450
  _ = run(edit aquarium, 1)
  expect aquarium.tank.shells[0].fate == :left
  expect run(edit aquarium, 199).has(:shell_eaten(0, 0))
  expect aquarium.tank.water == 490
}

test "the snails eat a shell that nobody else has an appetite for" {
  var aquarium = aquarium_of([Body(4, 1600)], [:flowerpot])
  run_until_molt(edit aquarium)
  expect aquarium.tank.settle_shell(0, :left)
  expect run(edit aquarium, 200).has(:shell_eaten(0, none))
}

test "a crayfish that outgrows its own cave takes a weaker one's when it has hardened" {
  var aquarium = aquarium_of([Body(3, 1500), Body(2, 0)], [:coconut, :flowerpot])
  expect aquarium.tank.crayfish.map(one => one.home) == [0, 1]
  _ = run(edit aquarium, 310)
  expect aquarium.tank.crayfish.map(one => one.home) == [1, 0]
}

test "a crayfish that has no other cave to go to is evicted" {
  var aquarium = aquarium_of([Body(3, 0), Body(3, 0)], [:coconut, :coconut])
  expect aquarium.tank.replace_cave(0, Cave { den: :pipe, x: 200 })
  expect run(edit aquarium, 1) == [:evicted(1, 0)]
  expect aquarium.tank.crayfish.map(one => one.home) == [1, none]
}

test "a cave slides as far as its neighbor or the glass, and no further" {
  var aquarium = aquarium_of([], [:pipe, :pipe])
  expect aquarium.slide_cave(0, 5000) and aquarium.slide_cave(1, 5000)
  expect aquarium.tank.caves.map(cave => cave.x) == [220, 1075]
  expect not aquarium.slide_cave(1, 1100)
}

test "a cuttlebone comes each morning, and can be used once" {
  var aquarium = aquarium_of([], [])
  expect run(edit aquarium, 300) == [:morning]
  expect aquarium.add_cuttlebone() and not aquarium.add_cuttlebone()
  expect aquarium.tank.water == 530
}

test "a ready crayfish waits at its door for an adult that's being fed inside, and then sheds" {
  var tank = tank_of([Body(1, 2000), Body(5, 0)], [:flowerpot])
  expect tank.enter(1, 0)
  var aquarium = Aquarium(tank, 0)
  for _ in 0..2 {
    expect aquarium.tank.feed(1)
    expect run(edit aquarium, 18).is_empty()
  }

  expect aquarium.tank.crayfish[0].body.has_minerals() and aquarium.tank.occupant(0) == 1
  expect run(edit aquarium, 4) == [:molted(0, 2, :roomy)]
}
