// The cabinet of a past try, which opens over the list of tanks.
import widgets/dialog
import ../rules/chapter { Chapter }
import ../rules/keepsake { Keepsake }
import ./cabinet { Shelves }
import ./stars { Stars }

pub view KeptCabinet(chapter: Chapter, kept: Keepsake, on.close) {
  <dialog.Dialog class="kept" aria-label="Kept cabinet" on.close={on.close()}>
    <hgroup>
      <h2 tabindex="-1" autofocus>{chapter.title}</h2>
      <p>"All grown, on day {kept.day}"</p>
    </hgroup>
    <Stars chapter={chapter} won={kept.stars}/>
    <Shelves shelves={kept.shelves} is_kept={true}/>
    <footer><button on.click={on.close()}>"Back to the list"</button></footer>
  </dialog.Dialog>
}
