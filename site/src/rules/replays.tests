// Whole games, as they went before the tick was made quicker. A change that's meant to leave the
// play alone has to leave these checksums alone.
import crc
import random
import ./chapter { Chapter }
import ./fixtures { as_saved_before_the_switch, meddle }
import ./game { Game }

// Forty minutes in a tank, with a move every three seconds, and "Add it for me" off. The checksums
// were taken before there was a switch, and a saved game now has a field for it. Leaving that out
// lets them stand, and so shows that a game with the switch off goes just as it did then.
fn checksum_of_play(chapter: Chapter) -> u32 {
  var dice = random.new(chapter.number()), game = Game(chapter), sum = u32(0)
  for _ in 0..800 {
    meddle(edit game, edit dice)
    for _ in 0..30 { _ = game.tick() }
    sum = crc.crc32(sum, as_saved_before_the_switch(game))
  }

  sum
}

test "the same moves give the same games as they always have" {
  expect Chapter.all.map(checksum_of_play)
    == [2841957150, 9792713, 4211405300, 558217025, 3395599043]
}
