// The cards that hang in the water before a chapter, after it, and while it's paused.
import icons { Icon }
import ../rules/body
import ../rules/game { Game }
import ../session
import ./stars { Stars }

pub view Notices() {
  if session.game.finished_on is some(day) {
    <Result game={session.game} day={day}/>
  } else if not session.has_begun {
    <Welcome/>
  } else if not session.is_running {
    <button class="paused" on.click={session.set_running(true)}>
      <Icon name={icons.play}/>"Paused. Carry on"
    </button>
  }
}

view Welcome() {
  chapter = session.game.chapter

  <div class="notice">
    <h2>{chapter.title}</h2>
    <p>{chapter.story()}</p>
    <p class="muted">
      "Raise every crayfish to size {body.adult_size}. Each molt leaves one a size bigger and helplessly soft, so it needs a cave with a doorway at least one size up."
    </p>
    <button class="primary" on.click={session.set_running(true)}>"Begin"</button>
  </div>
}

view Result(game: Game, day: Int) {
  <div class="notice" role="status">
    <h2>"All grown, on day {day}"</h2>
    <Stars chapter={game.chapter} won={game.stars()}/>
    <div class="row">
      <button on.click={session.start(game.chapter)}>"Try again"</button>
      if game.chapter.next() is some(next) {
        <button class="primary" on.click={session.start(next)}>"Next: {next.title}"</button>
      } else {
        <button class="primary" on.click={session.open(:chapters)}>"See all your stars"</button>
      }
    </div>
  </div>
}
