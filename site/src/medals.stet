// The most stars that each chapter has earned, which are kept in the browser.
import json { Json }
import storage
import ./cabinets
import ./rules/chapter { Chapter }
import ./rules/game { Game }

data Medals is Json { best: Map<Chapter, Int> = Map() }

fn Medals.award(edit self, chapter: Chapter, stars: Int) {
  if stars > (@best.get(chapter) else 0) { @best[chapter] = stars }
}

fn best_of(take one: Medals, other: Medals) -> Medals {
  for chapter, stars in other.best { one.award(chapter, stars) }
  one
}

live medals = storage.slot("medals", Medals {})

// As with a cabinet, this one never saves, so it hears of another tab's stars while ours wait for
// room.
live listener = storage.slot("medals", Medals {}, on.outside_change: settle_with_other_tab())

fn settle_with_other_tab() {
  if @medals.has_failed { @medals.set(best_of(@medals.value, @listener.value)) }
}

// A cabinet may have found room where its stars didn't.
pub fn best_stars(chapter: Chapter) -> Int {
  max(@medals.value.best.get(chapter) else 0, cabinets.kept_for(chapter)?.stars.size else 0)
}

// Saves the stars that the game or any kept cabinet shows, and any that found no room before.
pub fn save(game: Game) {
  var won = copy @medals.value
  won.award(game.chapter, game.stars().size)
  for chapter in Chapter.all { won.award(chapter, best_stars(chapter)) }
  if @medals.has_failed or won != @medals.value { @medals.change(it => it = best_of(it, won)) }
}
