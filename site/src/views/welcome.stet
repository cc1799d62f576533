// The card that hangs in the water until a chapter is begun.
import ../rules/body
import ../session

pub view Welcome() {
  chapter = session.game.chapter

  <div class="notice">
    <h2>{chapter.title}</h2>
    <p>{chapter.story()}</p>
    <p class="muted">
      "Raise every crayfish to size {body.adult_size}. Each molt leaves one a size bigger and helplessly soft, so it needs a cave whose doorway is wider than it is now."
    </p>
    <button class="primary" on.click={session.set_running(true)}>"Begin"</button>
  </div>
}
