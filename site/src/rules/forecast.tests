import random
import ./fixtures { draw_crowd, meddle }

test "trying a meal shows what the timeline does once that meal is given" (seed: u32) {
  var dice = random.new(seed)
  var game = draw_crowd(edit dice)
  for _ in 0..3 {
    for who, tried in of(game.aquarium).after_meals {
      var fed = copy game
      expect tried == if fed.make(:feed(who)) { some(of(fed.aquarium).left_alone) } else { none }
    }

    for _ in 0..dice.below(400) { _ = game.tick() }
    meddle(edit game, edit dice)
  }
}
