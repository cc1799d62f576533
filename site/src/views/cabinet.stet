// The display cabinet, with a shelf for each crayfish's life.
import browser
import ../art/look { Look }
import ../art/portrait
import ../rules/aquarium { day_at }
import ../rules/crayfish { Crayfish }
import ../rules/life { Relic, Stage }
import ../session

pub view Cabinet() {
  <section class="cabinet" aria-label="Cabinet">
    <h2>"The cabinet"</h2>
    <div class="shelves">
      for who, one in session.tank.crayfish key who {
        <figure class="morph-{one.morph.name}" aria-label="{one.name}'s life">
          <ol>
            for stage in life.life_of(session.tank, who) { <Place one={one} stage={stage}/> }
          </ol>
          <figcaption>{one.name}</figcaption>
        </figure>
      }
    </div>
  </section>
}

table caption(relic: Relic) -> Text {
  :kept(shell) => "day {day_at(shell.shed_at)}"
  :eaten       => "eaten"
  :in_the_tank => "in tank"
  :still_worn  => "today"
  :to_come     => "to come"
}

view Place(one: Crayfish, stage: Stage) {
  (across, down) = portrait.specimen_pixels(stage.size)
  specimen: Look? = match stage.relic {
    :kept(shell) => look.of_shell(one.morph, shell)
    :still_worn => Look { ..look.of_body(one.morph, one.body), strain: 0.0, pallor: 0.0 }
    else => none
  }

  <li>
    <div
      class="mount"
      class.bare={specimen is none}
      style.width="{across / 2}px"
      style.height="{down / 2}px"
    >
      if specimen is some(shown) {
        // A canvas is painted only when it appears, so the key brings a new one when the look
        // changes.
        <canvas
          key={(shown.is_empty, shown.left_claw, shown.right_claw)}
          width={across}
          height={down}
          aria-hidden="true"
          on.mount={paint(element, shown)}
        ></canvas>
      }
    </div>
    <span>"Size {stage.size}"</span>
    <small>{caption(stage.relic)}</small>
  </li>
}

fn paint(canvas: HTMLCanvasElement, specimen: Look) {
  if canvas.get_context("2d") is some(pen) { portrait.draw_specimen(pen, specimen) }
}
