import ./chapter { Chapter }
import ./fixtures { run_to }
import ./keepers { Keeper, nearly_raise_the_lodgers, play }

// The careful keeper wins three stars on day 3, and the absent one none.
fn kept_from(keeper: Keeper) -> Keepsake? { of(play(:lodgers, keeper)) }

test "a try replaces the kept cabinet only if it wins at least as many stars" {
  var game = nearly_raise_the_lodgers(keeps_shell: true)
  run_to(edit game, 147)
  var three_stars = copy game
  expect three_stars.make(:display_shell(2))
  run_to(edit three_stars, 160)
  run_to(edit game, 160)
  expect (game.stars().size, three_stars.stars().size) == (2, 3)

  expect to_keep(kept_from(:absent), of(game))?.day == 5
  expect to_keep(kept_from(:careful), of(game))?.day == 3
  expect to_keep(kept_from(:careful), of(three_stars))?.day == 5
}

test "a try with no stars is kept, but one that's waiting for its last shell isn't" {
  expect to_keep(none, kept_from(:absent))?.stars.is_empty() == true
  var game = nearly_raise_the_lodgers(keeps_shell: true)
  run_to(edit game, 151)
  expect game.adults() == 2 and of(game) is none
  expect to_keep(kept_from(:absent), of(game)) == kept_from(:absent)
}

test "a finished game gives the same cabinet however long it's played on, and that reads back" {
  var game = play(each(Chapter.all), each(Keeper.all))
  kept = of(game) else panic("it didn't finish")
  for who in 0..game.aquarium.tank.crayfish.size { _ = game.make(:feed(who)) }
  for which in 0..game.aquarium.tank.shells.size { _ = game.make(:display_shell(which)) }
  for _ in 0..1000 { _ = game.tick() }
  expect of(game) == kept
  expect json.try_decode<Keepsake>(json.encode(kept)) == kept
}

test "a cabinet isn't read if it has a star twice, or a size that no crayfish has" {
  text = json.encode(kept_from(:careful))
  (truth, lie) = each((`"punctual"`, `"unhurt"`), (`"size":5`, `"size":9`))
  expect text.contains(truth) and json.try_decode<Keepsake>(text.replace(truth, lie)) is none
}
