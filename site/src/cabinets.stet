// The cabinet that each tank keeps in the browser. Each has a slot to itself, so that one which
// can't be read takes no other with it.
import storage
import ./rules/chapter { Chapter }
import ./rules/game { Game }
import ./rules/keepsake { Keepsake }

helper showcase(chapter: Chapter) {
  live slot = storage.slot<Keepsake?>("cabinet/{chapter.name}", none)
  pub live kept = @slot.value

  // A finished game is offered again at each save, and there's then nothing new to write.
  pub fn save(game: Game) {
    if game.chapter == chapter and keepsake.replacement(@kept, game) is some(new) and new != @kept {
      @slot.change(kept => if keepsake.replacement(kept, game) is some(later) { kept = later })
    }
  }
}

live lodgers = showcase(:lodgers)
live lefty = showcase(:lefty)
live soft_water = showcase(:soft_water)
live one_cave = showcase(:one_cave)
live brood = showcase(:brood)

pub fn kept_for(chapter: Chapter) -> Keepsake? {
  match chapter {
    :lodgers => @lodgers.kept
    :lefty => @lefty.kept
    :soft_water => @soft_water.kept
    :one_cave => @one_cave.kept
    :brood => @brood.kept
  }
}

// Keeps the game's cabinet, if it has finished with stars enough.
pub fn save(game: Game) {
  @lodgers.save(game)
  @lefty.save(game)
  @soft_water.save(game)
  @one_cave.save(game)
  @brood.save(game)
}
