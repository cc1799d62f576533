import test_tabs { css, wait }
import ../playing { open_game, tank_scale }
import ../rules/chapter { Chapter }
import ../rules/game { Game }
import ../words

// Lets a tick go by, with the puppets following as they do on the page.
fn play_a_tick(edit game: Game, edit puppets: List<Puppet>) {
  _ = game.tick()
  for who, edit it in puppets { it.follow(game.aquarium, who, 0.1) }
}

fn hint_at(at: Point, game: Game, puppets: [Puppet]) -> Text {
  words.pointer_hint(game.aquarium.tank, aim_at(at, game.aquarium.tank, puppets))
}

// The points are in a window of 1280 by 800, where the tank is 684 pixels wide.
test "in a crowd, the hint names the crayfish whose back or tail the pointer is on" {
  (x, y, hint) = each(
    (252.0, 371.0, "Feed Moe"),
    (222.0, 371.0, "Feed Moe"),
    (281.0, 355.0, "Feed Meeny"),
    (215.0, 325.0, "Feed Eeny"),
  )

  var game = Game(:brood), puppets = puppet.cast_for(game.aquarium)
  for _ in 0..490 { play_a_tick(edit game, edit puppets) }
  for who, edit it in puppets { it.follow(game.aquarium, who, 2.0) }
  at = point(x - 18.0, y - 70.7) * (stage.width / 684.0)
  expect hint_at(at, game, puppets) == hint
}

// The claim on `aim_at` rests on this. Legs and claws are opaque too, so what's off the body can be
// judged only around the tail. The tails are straight at first, and bent in the first turn.
test "what counts as a body or a tail is what's drawn, to within a pixel" with test_tabs {
  set_time_limit(2m)
  var game = Game(:lodgers), puppets = puppet.cast_for(game.aquarium)
  tab = open_game(game)
  tab.resize(1280, 800)
  wait(1s)
  if each(false, true) {
    tab.click("Begin")
    wait(500ms)
    for _ in 0..5 { _ = game.tick() }
    for who, edit it in puppets { it.follow(game.aquarium, who, 0.5) }
    expect puppets.any(it => it.pose.curl.abs() > 0.1)
  }

  scale = tank_scale(tab)
  var tried_on = 0, tried_off = 0
  for it in puppets {
    for x in -90..90 by 3 {
      for y in -90..90 by 3 {
        offset = point(F64(x), F64(y))
        at = it.position + offset
        pixels_off = it.gap_to(at) * scale
        is_inside = is_on_body(at, game.aquarium.tank, it)
        is_by_tail = offset.turned(-it.heading).x < -0.25 * stage.body_length(it.size)
        if not (1.0 < pixels_off.abs() < 2.0 and (is_inside or is_by_tail)) { continue }
        expect (tab.color_at(css("#tank"), at.x * scale, at.y * scale).a > 240) == is_inside
        if is_inside { tried_on += 1 } else { tried_off += 1 }
      }
    }
  }

  expect tried_on > 50 and tried_off > 20
}

test "all through a game, a click just off a crayfish in the open feeds the nearest" {
  var game = Game(each(Chapter.all)), puppets = puppet.cast_for(game.aquarium)
  for _ in 0..60 {
    for _ in 0..50 { play_a_tick(edit game, edit puppets) }
    tank = game.aquarium.tank
    if puppets.any(it => it.cave is not none) { continue }
    for it in puppets {
      length = stage.body_length(it.size)
      for (along, across) in [(0.55, 0.0), (0.3, 0.3), (0.0, -0.25), (-0.3, 0.12), (-0.6, 0.0)] {
        offset = point(along, across).turned(it.heading) * length
        at = it.position + point(offset.x, offset.y * stage.slant)
        if aim_past_crayfish(at, tank) is not :gravel(_) { continue }
        if puppets.any(other => is_on_body(at, tank, other)) { continue }
        :crayfish(fed) = aim_at(at, tank, puppets) else panic("nobody is fed")
        expect puppets[fed].gap_to(at) < it.gap_to(at) + 1.0
      }
    }
  }
}

test "the hint says what a press would do on the gravel, a cave or a shell" {
  var game = Game(:lodgers), puppets = puppet.cast_for(game.aquarium)
  expect hint_at(point(1000, 500), game, puppets) == "Drop a pellet"
  expect hint_at(point(400, 350), game, puppets) == "Drag to move"

  expect game.make(:swap_cave(1, :flowerpot)) and game.make(:swap_cave(0, :coconut))
  expect game.make(:feed(0)) and game.make(:feed(0))
  for _ in 0..160 { play_a_tick(edit game, edit puppets) }
  number = dens.plate_of(game.aquarium.tank.caves[0], 1.0)
  shell = stage.point_of(game.aquarium.tank.shells[0].spot)
  expect hint_at(number, game, puppets) == "Pip is soft inside"
  expect hint_at(shell, game, puppets) == "Keep this shell"
}
