// What's kept of a finished try: its cabinet, with its day and its stars.
import json { Json }
import ./game { Game, Star }
import ./life { Shelf }

pub type Keepsake {
  pub readonly day: Int,
  pub readonly stars: List<Star>,
  pub readonly shelves: List<Shelf>,
}
  // A star that was counted twice would keep out a better try.
  claim every star in Star.all { @stars.count(it => it == star) <= 1 }

pub Keepsake is Json

// What takes the place of a tank's kept cabinet after this try at it, or none if that one stays.
pub fn replacement(kept: Keepsake?, game: Game) -> Keepsake? {
  spec is_as_good = if kept is some(earlier) { game.stars().size >= earlier.stars.size }
  claim (result is not none) == (game.finished_on is not none and is_as_good)
  claim if result is some(later) {
    later.day == game.finished_on
      and later.stars == game.stars()
      and later.shelves == life.shelves_of(game.aquarium.tank)
  }

  // No keeper ever loses a cabinet to one with fewer stars.
  claim if kept is some(earlier) and result is some(later) {
    later.stars.size >= earlier.stars.size
  }

  day = try game.finished_on
  stars = game.stars()
  if kept is some(earlier) and stars.size < earlier.stars.size { return none }
  Keepsake { day, stars, shelves: life.shelves_of(game.aquarium.tank) }
}
