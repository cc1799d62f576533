// The display cabinet, with a shelf for each crayfish's life.
import browser
import ../art/look { Look }
import ../art/portrait
import ../rules/aquarium { day_at }
import ../rules/body
import ../rules/life { Relic, Shelf, Stage }
import ../session

pub view Cabinet() {
  <section class="cabinet" aria-label="Cabinet">
    <h2>"The cabinet"</h2>
    <Shelves shelves={life.shelves_of(session.tank)}/>
  </section>
}

// The shelves of a past try are `is_kept`.
pub view Shelves(shelves: [Shelf], is_kept: Bool = false) {
  <div class="shelves">
    for who, shelf in shelves key who {
      <figure class="morph-{shelf.morph.name}" aria-label="{shelf.name}'s life">
        <ol>
          for i, stage in shelf.stages key i {
            <Place shelf={shelf} stage={stage} is_kept={is_kept}/>
          }
        </ol>
        <figcaption>{shelf.name}</figcaption>
      </figure>
    }
  </div>
}

table caption(relic: Relic, is_kept: Bool) -> Text {
  :kept(shell) | _     => "day {day_at(shell.shed_at)}"
  :eaten       | _     => "eaten"
  :in_the_tank | _     => "in tank"
  :still_worn  | true  => "grown"
  :still_worn  | false => "today"
  :to_come     | _     => "to come"
}

// A place with nothing to show has the animal's silhouette at that size.
view Place(shelf: Shelf, stage: Stage, is_kept: Bool) {
  (across, down) = portrait.specimen_pixels(stage.size)
  whole = Look {
    morph: shelf.morph,
    size: F64(stage.size),
    left_claw: body.whole_claw,
    right_claw: body.whole_claw,
  }

  specimen = match stage.relic {
    :kept(shell) => look.of_shell(shelf.morph, shell)
    :still_worn => Look { ..whole, left_claw: shelf.left_claw, right_claw: shelf.right_claw }
    else => whole
  }

  <li>
    // A canvas is painted only when it appears, so the key brings a new one when the look changes.
    <canvas
      key={(specimen.is_empty, specimen.left_claw, specimen.right_claw)}
      class.silhouette={stage.relic is :eaten | :in_the_tank | :to_come}
      width={across}
      height={down}
      style.width="{across / 2}px"
      aria-hidden="true"
      on.mount={paint(element, specimen)}
    ></canvas>
    <span>"Size {stage.size}"</span>
    <small>{caption(stage.relic, is_kept)}</small>
  </li>
}

fn paint(canvas: HTMLCanvasElement, specimen: Look) {
  if canvas.get_context("2d") is some(pen) { portrait.draw_specimen(pen, specimen) }
}
