// The title, the chapter's goals and the clock's controls.
import icons { Icon }
import ../session

pub view TopBar() {
  game = session.game

  <header>
    <hgroup>
      <h1>"A Size Too Tight"</h1>
      <p>"Tank {game.chapter.number()}: {game.chapter.title}"</p>
    </hgroup>
    <ul class="goals" aria-label="Goals">
      <li>"{game.adults()} of {session.tank.crayfish.size} grown"</li>
      <Goal is_met={game.meets(:unhurt)}>
        if game.claws_lost() == 0 {
          "No claws lost"
        } else {
          "{game.claws_lost().with_noun("claw", "claws")} lost"
        }
      </Goal>
      <Goal is_met={game.meets(:punctual)}>"Day {game.day()} of {game.chapter.days}"</Goal>
      <Goal is_met={game.meets(:collector)}>
        "{game.shells_displayed()} of {game.chapter.shells} shells kept"
      </Goal>
    </ul>
    <nav aria-label="Controls">
      <button class="clock" on.click={session.set_running(not session.is_running)}>
        if session.is_running {
          <Icon name={icons.pause}/>"Pause"
        } else {
          <Icon name={icons.play}/>"Play"
        }
      </button>
      <button
        class="icon"
        aria-label="Fast forward"
        data-tip="Fast forward"
        aria-pressed={session.is_fast}
        on.click={session.set_fast(not session.is_fast)}
      >
        <Icon name={icons.fast_forward}/>
      </button>
    </nav>
  </header>
}

view Goal(is_met: Bool, children: view()) {
  <li class.met={is_met}><Icon name={icons.star} class="star" class.won={is_met}/>children()</li>
}
