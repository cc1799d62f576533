// A card for each crayfish, under the pecking order. The cards never change places, so that a Feed
// button can't move from under the pointer.
import browser
import ../ahead
import ../art/portrait
import ../rules/body { Body }
import ../rules/outlook { Outlook }
import ../rules/pecking
import ../session
import ../show
import ../words

pub view Roster() {
  <section class="roster" aria-label="Crayfish">
    <div class="pecking">
      <h2>"Pecking order"</h2>
      <ol>
        for who in pecking.order(session.tank.crayfish) {
          one = session.tank.crayfish[who]
          <li class="morph-{one.morph.name}">{one.name}</li>
        }
      </ol>
    </div>
    for who in 0..session.tank.crayfish.size { <Card who={who}/> }
  </section>
}

table tone_of(prospect: Outlook) -> Literal {
  :grown or :hiding(_) or :safe(_) => "success"
  :exposed                         => "danger"
  else                             => "warning"
}

view Card(who: Size) {
  one = session.tank.crayfish.get(who) else return
  prospect = outlook.outlook_of(session.tank, who)
  next_molt = ahead.forecast.left_alone.rows[who].next_molt()

  <article
    class="panel morph-{one.morph.name}"
    class.alarm={prospect == :exposed}
    aria-label={one.name}
  >
    <canvas
      width="240"
      height="150"
      aria-hidden="true"
      on.mount={await animate(element, who)}
    ></canvas>
    <div class="title">
      <h3>{one.name}</h3>
      <p class="build">{words.build(one.body)}</p>
    </div>
    <button
      class="small"
      aria-label="Feed {one.name}"
      disabled={not one.body.has_appetite()}
      on.click={session.feed(who)}
    >
      "Feed"
    </button>
    <p class="prospects {tone_of(prospect)}">{words.prospects(session.tank, who)}</p>
    if ahead.forecast.meal_victim(who) is some(victim) {
      <p class="meal-warning danger">
        "A meal now costs {session.tank.crayfish[victim].name} a claw"
      </p>
    }
    if not one.body.is_grown() {
      <Gauge of={one.body} sheds_at={outlook.home_shelter(session.tank, who).sheds_at}/>
      <p class="figures">
        <span class="progress">{words.progress(session.tank, who, next_molt)}</span>
        if not one.body.is_soft() {
          <span class="stored">"Minerals {one.body.stored}/{one.body.minerals_needed()}"</span>
        }
      </p>
    }
  </article>
}

// The striped part is what's still being digested, and the notch is where the crayfish will shed.
// The words under the gauge give the same facts, so a screen reader skips it.
view Gauge(of: Body, sheds_at: Int) {
  <div class="gauge" aria-hidden="true">
    if of.is_soft() {
      <div class="hardness" style.width="{100 - of.soft_ticks * 100 / body.ticks_soft}%"></div>
    } else {
      <div
        class="digesting"
        style.width="{words.percent_of(min(of.fullness_with_meals(), body.full))}%"
      ></div>
      <div class="filled" style.width="{words.percent_of(of.fullness)}%"></div>
      <div class="notch" style.left="{words.percent_of(sheds_at)}%"></div>
    }
  </div>
}

fn animate(canvas: HTMLCanvasElement, who: Size) {
  pen = canvas.get_context("2d") else return
  loop {
    _ = await Window.next_frame()
    one = session.tank.crayfish.get(who) else continue
    portrait.draw_living(pen, one, show.idle_seconds + 1.7 * F64(who))
  }
}
