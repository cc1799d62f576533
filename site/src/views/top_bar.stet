// The title, the chapter's goals and the clock's controls.
import icons { Icon }
import ../sound
import ../rules/game { Game, Star }
import ../session

pub view TopBar() {
  game = session.game

  <header>
    <hgroup>
      <h1>"A Size Too Tight"</h1>
      <p>"Tank {game.chapter.number()}: {game.chapter.title}"</p>
    </hgroup>
    <ul class="goals" aria-label="Goals">
      <li>"{game.adults()} of {session.tank.crayfish.size} grown"</li>
      for star in Star.all {
        is_met = game.meets(star)
        <li class.met={is_met}>
          <Icon name={icons.star} class="star" class.won={is_met}/>{standing(game, star)}
        </li>
      }
    </ul>
    <nav aria-label="Controls">
      <button class="clock" on.click={session.set_running(not session.is_running)}>
        if session.is_running {
          <Icon name={icons.pause}/>"Pause"
        } else {
          <Icon name={icons.play}/>"Play"
        }
      </button>
      <button
        class="icon hurry"
        aria-label="Fast forward"
        data-tip="Fast forward"
        aria-pressed={session.is_fast}
        on.click={session.set_fast(not session.is_fast)}
      >
        <Icon name={icons.fast_forward}/>
      </button>
      <button
        class="icon"
        aria-label="Sound"
        data-tip="Sound"
        aria-pressed={sound.is_on}
        on.click={sound.toggle()}
      >
        <Icon name={if sound.is_on { icons.volume_2 } else { icons.volume_x }}/>
      </button>
      <button on.click={session.open(:chapters)}>"Tanks"</button>
      <button
        class="icon"
        aria-label="How to play"
        data-tip="How to play"
        on.click={session.open(:help)}
      >
        <Icon name={icons.circle_question_mark}/>
      </button>
    </nav>
  </header>
}

fn standing(game: Game, star: Star) -> Text {
  match (star, game.meets(star)) {
    (:unhurt, true) => "No claws lost"
    (:unhurt, false) => "{game.claws_lost().with_noun("claw", "claws")} lost"
    (:punctual, true) => "Day {game.day()} of {game.chapter.days}"
    (:punctual, false) => "Day {game.day()}, {game.day() - game.chapter.days} over"
    (:collector, true) => "{game.shells_displayed()} shells kept"
    (:collector, false) => "{game.shells_displayed()} of {game.chapter.shells} shells kept"
  }
}
