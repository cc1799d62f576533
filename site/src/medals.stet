// The most stars that each chapter has earned.
import json { Json }
import ./rules/chapter { Chapter }

pub data Medals is Json { best: Map<Chapter, Int> = Map() }

pub fn Medals.stars_for(self, chapter: Chapter) -> Int { @best.get(chapter) else 0 }

pub fn Medals.award(edit self, chapter: Chapter, stars: Int) {
  if stars > @stars_for(chapter) { @best[chapter] = stars }
}

pub fn best_of(one: Medals, other: Medals) -> Medals {
  var both = copy one
  for chapter, stars in other.best { both.award(chapter, stars) }
  both
}
