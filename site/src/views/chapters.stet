// The list of tanks to choose from, with the stars that each has earned and its kept cabinet.
import icons { Icon }
import widgets/dialog
import ../rules/chapter { Chapter }
import ../rules/game { Star }
import ../saves
import ../session
import ./kept_cabinet { KeptCabinet }

pub view Chapters() {
  var on_view: Chapter? = none

  <dialog.Dialog
    aria-label="Tanks"
    class.covered={@on_view is not none}
    on.close={session.close_sheet()}
  >
    <h2>"Choose a tank"</h2>
    <ol>
      for chapter in Chapter.all {
        stars = saves.best_stars(chapter)
        <li>
          <button
            class="plain tank"
            aria-label={chapter.title}
            aria-current={chapter == session.game.chapter}
            on.click={choose(chapter)}
          >
            <b>"{chapter.number()}. {chapter.title}"</b>
            <span class="stars" role="img" aria-label="{stars} of {Star.all.size} stars">
              for i in 0..Star.all.size {
                <Icon name={icons.star} class="star" class.won={i < stars}/>
              }
            </span>
            <small>{chapter.story()}</small>
          </button>
          if saves.kept_cabinet(chapter) is not none {
            <button
              class="small look"
              aria-label="Cabinet of {chapter.title}"
              on.click={@on_view = chapter}
            >
              "Cabinet"
            </button>
          }
        </li>
      }
    </ol>
    <footer><button on.click={session.close_sheet()}>"Back to the tank"</button></footer>
  </dialog.Dialog>
  if @on_view is some(chapter) and saves.kept_cabinet(chapter) is some(kept) {
    <KeptCabinet chapter={chapter} kept={kept} on.close={@on_view = none}/>
  }
}

action choose(chapter: Chapter) {
  skip if running

  is_unfinished = session.has_begun and session.game.finished_on is none
  if is_unfinished {
    is_sure = await dialog.confirm(
      "Leave this tank unfinished?",
      detail: "Its crayfish and its cabinet will be gone.",
      accept: "Start {chapter.title}",
      is_destructive: true,
    )
    if not is_sure { return }
  }

  session.start(chapter)
}
