// The cabinet that each tank keeps in the browser. Each has a slot to itself, so that one which
// can't be read takes no other with it.
import storage
import ./rules/chapter { Chapter }
import ./rules/game { Game }
import ./rules/keepsake { Keepsake }

helper showcase(chapter: Chapter) {
  live key = "cabinet/{chapter.name}"
  live slot = storage.slot<Keepsake?>(@key, none)
  pub live kept = @slot.value

  // While a slot has a cabinet that it couldn't save, it doesn't hear of another tab's, and won't
  // save over that. This one never saves, so it always hears.
  live listener = storage.slot<Keepsake?>(@key, none, on.outside_change: settle_with_other_tab())

  fn settle_with_other_tab() {
    if @slot.has_failed { @slot.set(keepsake.to_keep(@kept, @listener.value)) }
  }

  // A finished game comes here again at each save, and there's then nothing new to write.
  pub fn save(game: Game) {
    latest = if game.chapter == chapter { keepsake.of(game) } else { none }
    if @slot.has_failed or keepsake.to_keep(@kept, latest) != @kept {
      @slot.change(it => it = keepsake.to_keep(it, latest))
    }
  }
}

live lodgers = showcase(:lodgers)
live lefty = showcase(:lefty)
live soft_water = showcase(:soft_water)
live one_cave = showcase(:one_cave)
live brood = showcase(:brood)

pub fn kept_for(chapter: Chapter) -> Keepsake? {
  match chapter {
    :lodgers => @lodgers.kept
    :lefty => @lefty.kept
    :soft_water => @soft_water.kept
    :one_cave => @one_cave.kept
    :brood => @brood.kept
  }
}

// Keeps the game's cabinet, if it has finished with stars enough, and any that found no room
// before.
pub fn save(game: Game) {
  @lodgers.save(game)
  @lefty.save(game)
  @soft_water.save(game)
  @one_cave.save(game)
  @brood.save(game)
}
