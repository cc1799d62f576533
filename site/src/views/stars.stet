// The stars that a try won and missed, each with what it's given for.
import icons { Icon }
import ../rules/chapter { Chapter }
import ../rules/game { Star }

pub view Stars(chapter: Chapter, won: [Star]) {
  <ul>
    for star in Star.all {
      is_won = won.has(star)
      <li>
        <Icon name={icons.star} class="star" class.won={is_won}/>
        <span class="sr-only">
          if is_won { "Won: " } else { "Missed: " }
        </span>
        {condition(chapter, star)}
      </li>
    }
  </ul>
}

fn condition(chapter: Chapter, star: Star) -> Text {
  match star {
    :unhurt => "Lose no claws"
    :punctual => "Finish by day {chapter.days}"
    :collector => "Keep {chapter.shells} shells"
  }
}
