// The most stars that each chapter has earned, which are kept in the browser.
import json { Json }
import storage
import ./rules/chapter { Chapter }

data Medals is Json { best: Map<Chapter, Int> = Map() }

live medals = storage.slot("medals", Medals {})

pub fn best_stars(chapter: Chapter) -> Int { @medals.value.best.get(chapter) else 0 }

pub fn record_stars(chapter: Chapter, stars: Int) {
  @medals.change(it => it.best[chapter] = max(stars, it.best.get(chapter) else 0))
}

// The slot still has the stars that it couldn't save, and any change saves them too.
pub fn retry_save() {
  if @medals.has_failed {
    @medals.change(_ => {})
  }
}
