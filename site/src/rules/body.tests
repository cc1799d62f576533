fn wait_ticks(edit body: Body, ticks: Int) {
  for _ in 0..ticks { body.live_a_tick() }
}

// Lets the crayfish harden, fill its shell and store its minerals, and then has it molt.
fn grow_and_molt(edit body: Body) {
  wait_ticks(edit body, ticks_soft + full)
  while body.wants_minerals() { body.store_mineral() }
  if body.chooses_to_shed(:open) { body.molt() }
}

test "grazing fills a shell slowly, and a meal adds a fifth over eight seconds" {
  var grazer = Body(2, 100), diner = Body(2, 100)
  diner.eat()
  wait_ticks(edit grazer, 50)
  wait_ticks(edit diner, 50)
  expect (grazer.fullness, diner.fullness) == (150, 400)
  wait_ticks(edit diner, 100)
  expect (diner.fullness, diner.belly) == (650, 0)
}

test "a belly holds two meals, and a restless crayfish won't eat" {
  var body = Body(2, 0)
  body.eat()
  body.eat()
  expect not body.has_appetite()
  expect Body(2, 1399).has_appetite() and not Body(2, 1400).has_appetite()
}

test "the better the shelter, the sooner a crayfish sheds" {
  for (fullness, shelters) in [(1599, 0), (1600, 1), (1799, 1), (1800, 2), (1999, 2), (2000, 3)] {
    body = Body { ..Body(2, 0), fullness, stored: 30 }
    expect Shelter.all.filter(shelter => body.chooses_to_shed(shelter)) == Shelter.all[..shelters]
  }
}

test "a crayfish that's one mineral short stays in its shell, however tight" {
  body = Body { ..Body(2, full), stored: 29 }
  expect not Shelter.all.any(shelter => body.chooses_to_shed(shelter))
}

test "a molt leaves a crayfish a size bigger, and soft for twenty seconds" {
  var body = Body(2, 0)
  grow_and_molt(edit body)
  expect (body.size, body.fullness, body.stored) == (3, 0, 0)
  wait_ticks(edit body, 199)
  expect body.is_soft() and not body.has_appetite() and body.fullness == 0
  wait_ticks(edit body, 1)
  expect body.has_appetite()
}

test "a claw that's lost at adult size comes back in three molts, and then the molts stop" {
  var body = Body(4, 0), seen = List<(Int, Int)>()
  grow_and_molt(edit body)
  expect body.can_lose_claw()
  if body.can_lose_claw() { body.lose_claw() }
  expect not body.can_lose_claw()
  for _ in 0..4 {
    grow_and_molt(edit body)
    seen.push((body.size, body.left_claw))
  }

  expect seen == [(6, 1), (7, 2), (8, 3), (8, 3)]
  expect body.is_grown()
}
