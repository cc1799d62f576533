import ../rules/game { Game }
import ../words

// Lets a tick go by, with the puppets following as they do on the page.
fn play_a_tick(edit game: Game, edit puppets: List<Puppet>) {
  _ = game.tick()
  for who, edit it in puppets { it.follow(game.aquarium, who, 0.1) }
}

// The points are in a window of 1280 by 800, where the tank is 684 pixels wide.
test "in a crowd, the hint names the crayfish whose back or tail the pointer is on" {
  (x, y, hint) = each(
    (252.0, 371.0, "Feed Moe"),
    (222.0, 371.0, "Feed Moe"),
    (281.0, 355.0, "Feed Meeny"),
    (215.0, 325.0, "Feed Eeny"),
  )

  var game = Game(:brood), puppets = puppet.cast_for(game.aquarium)
  for _ in 0..490 { play_a_tick(edit game, edit puppets) }
  for who, edit it in puppets { it.follow(game.aquarium, who, 2.0) }
  tank = game.aquarium.tank
  at = point(x - 18.0, y - 70.7) * (stage.width / 684.0)
  expect words.pointer_hint(tank, aim_at(at, tank, puppets)) == hint
}
