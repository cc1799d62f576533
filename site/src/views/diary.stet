// What has happened in the tank, with the latest first.
import ../session
import ../words

pub view Diary() {
  game = session.game
  entries = game.diary

  <section class="panel diary" aria-label="Diary">
    <h2>"Diary"</h2>
    if entries.is_empty() { <p>"Every molt and scuffle will be written down here."</p> }
    <ol tabindex="0" aria-label="Entries">
      for i in reverse 0..entries.size {
        entry = entries[i]
        <li class.danger={entry.event is :pinched(_, _)}>
          <small>"Day {game.date_of(entry)}"</small>
          <span>{words.account_of(entry.event, game.aquarium.tank)}</span>
        </li>
      }
    </ol>
  </section>
}
