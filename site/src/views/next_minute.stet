// The timeline. Its times change every second, so no part of it is a live region.
import icons { Icon }
import ../ahead
import ../rules/tank { Tank }
import ../rules/timeline { Row, Spell, Timeline, minute }
import ../session
import ../words { seconds }

pub view NextMinute() {
  real = ahead.forecast.left_alone
  shown = ahead.after_meal else real
  is_trial = ahead.eater is not none

  // It takes the focus when the button that gives the meal goes.
  <section class="panel timeline" class.trial={is_trial} aria-label="The next minute" tabindex="-1">
    <header>
      if ahead.eater is some(who) {
        <h2>"If {session.tank.crayfish[who].name} is fed now"</h2>
        <button class="small primary" on.click={session.feed(who)}>"Give the meal"</button>
      } else {
        <h2>"The next minute"</h2>
      }
      <p class="verdict" class.danger={shown.first_loss() is not none}>
        {verdict(shown, session.tank)}
      </p>
    </header>
    <div class="scale" aria-hidden="true">
      <span>"now"</span><span>{seconds(minute / 2)}</span><span>{seconds(minute)}</span>
    </div>
    <ul>
      for who, row in shown.rows key who {
        <Lane who={who} row={row} outlined={if is_trial { real.rows[who] } else { none }}/>
      }
    </ul>
    <p class="legend" aria-hidden="true">
      <span><i class="in-cave"></i>"in a cave"</span>
      <span><i class="in-open"></i>"in the open"</span>
      <span><Icon name={icons.x}/>"claw lost"</span>
      if is_trial { <span><i class="outline"></i>"if not fed"</span> }
    </p>
  </section>
}

// While a meal is being tried, the real row is `outlined`.
view Lane(who: Size, row: Row, outlined: Row?) {
  one = session.tank.crayfish.get(who) else return
  unfed = outlined.map(real => " If not fed: {bars_in_words(real, session.tank)}") else ""

  <li class="morph-{one.morph.name}">
    <b>{one.name}</b>
    <p class="spell">{summary(row, session.tank)}</p>
    <div class="track" role="img" aria-label="{bars_in_words(row, session.tank)}{unfed}">
      for i, spell in row.spells key i { <Bar spell={spell}/> }
      if outlined is some(real) {
        for i, spell in real.spells key i {
          <Stretch class="outline" from={spell.from} until={spell.until}/>
        }
      }
    </div>
    <button
      class="small"
      aria-label="What if? Feed {one.name}"
      aria-pressed={ahead.eater == who}
      disabled={not one.body.has_appetite()}
      on.click={ahead.toggle_trial(who)}
    >
      "What if?"
    </button>
  </li>
}

view Bar(spell: Spell) {
  hides_at = spell.refuge?.from else spell.until

  if hides_at > spell.from {
    <Stretch class="in-open" from={spell.from} until={hides_at}/>
  }
  if hides_at < spell.until {
    <Stretch class="in-cave" from={hides_at} until={spell.until}/>
  }
  if spell.claw_lost_at is some(at) {
    <span class="mark" style.left="{percent(at)}%"><Icon name={icons.x}/></span>
  }
}

view Stretch(from: Int, until: Int, ...div) {
  <div ... style.left="{percent(from)}%" style.width="{percent(min(until, minute) - from)}%"></div>
}

fn percent(ticks: Int) -> F64 { F64(100 * ticks) / F64(minute) }

fn verdict(shown: Timeline, tank: Tank) -> Text {
  loss = shown.first_loss() else return "No claw is lost this minute"
  "{tank.crayfish[loss.who].name} loses a claw in {seconds(loss.at)}"
}

// Describes the present soft spell, or else the next.
fn summary(row: Row, tank: Tank) -> Text {
  spell = row.spells.first()
    else return if row.is_grown { "Fully grown" } else { "No molt this minute" }

  when = if spell.from == 0 {
    "Hard in {seconds(spell.until)}"
  } else {
    "Sheds in {seconds(spell.from)}"
  }

  place =
    spell.first_cave().map(cave => "safe in the {tank.caves[cave].den.label}") else "in the open"
  cost = if spell.claw_lost_at is none { "" } else { ", and loses a claw" }
  "{when}, {place}{cost}"
}

// All that a row's bars and marks show, for a screen reader.
fn bars_in_words(row: Row, tank: Tank) -> Text {
  if row.spells.is_empty() { return "Hard all minute." }
  row.spells.map(spell => spell_in_words(spell, tank)).join(" ")
}

fn spell_in_words(spell: Spell, tank: Tank) -> Text {
  var text = "Soft from {if spell.from == 0 { "now" } else { seconds(spell.from) }} to {seconds(spell.until)}"
  if spell.first_cave() is none { text += ", in the open" }
  if spell.refuge is some(refuge) {
    cave = "the {tank.caves[refuge.cave].den.label}"
    text += if refuge.from == spell.from {
      ", in {cave}"
    } else {
      ", and in {cave} from {seconds(refuge.from)}"
    }
  }

  if spell.claw_lost_at is some(at) { text += ". Loses a claw at {seconds(at)}" }
  "{text}."
}
