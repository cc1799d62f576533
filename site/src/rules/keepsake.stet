// What's kept of a finished try: its cabinet, with its day and its stars.
import json { Json }
import ./game { Game, Star }
import ./life { Shelf }

pub type Keepsake {
  pub readonly day: Int,
  pub readonly stars: List<Star>,
  pub readonly shelves: List<Shelf>,
}
  // A star that was counted twice would keep out a better try.
  claim every star in Star.all { @stars.count(it => it == star) <= 1 }

pub Keepsake is Json

pub fn of(game: Game) -> Keepsake? {
  claim (result is none) == (game.finished_on is none)
  claim if result is some(it) {
    it.day == game.finished_on
      and it.stars == game.stars()
      and it.shelves == life.shelves_of(game.aquarium.tank)
  }

  day = try game.finished_on
  Keepsake { day, stars: game.stars(), shelves: life.shelves_of(game.aquarium.tank) }
}

// Which of two tries at a tank has its cabinet kept. One that's unfinished has none.
pub fn to_keep(earlier: Keepsake?, later: Keepsake?) -> Keepsake? {
  spec is_replaced =
    later is some(new) and (if earlier is some(kept) { new.stars.size >= kept.stars.size })
  claim result == if is_replaced { later } else { earlier }

  // No keeper ever loses a cabinet for nothing, or for one with fewer stars.
  claim if earlier is some(was) { result is some(now) and now.stars.size >= was.stars.size }

  new = later else return earlier
  if earlier is some(kept) and kept.stars.size > new.stars.size { earlier } else { later }
}
