// The keeper's bench: the caves, the minerals, and the shells that are waiting for a decision.
import icons { Icon }
import ../rules/cave { Cave }
import ../rules/crayfish { Shell }
import ../rules/passing_time { ticks_spared }
import ../rules/tank { cuttlebone_minerals }
import ../session
import ../words

const nudge = 80

pub view Caves() {
  <section class="panel caves" aria-label="Caves">
    <h2>"Caves and their doorways"</h2>
    <ul>
      for which, cave in session.tank.caves key which { <CaveRow which={which} cave={cave}/> }
    </ul>
  </section>
}

pub view Bench() {
  <div class="bench">
    <Minerals/>
    <section class="panel" aria-label="Shed shells">
      <h2>"Shed shells"</h2>
      if not session.tank.shells.any(shell => shell.is_lying()) {
        <p class="hint">
          "After a molt, keep the shell for the cabinet, or leave it to be eaten for its minerals."
        </p>
      }
      <ul>
        for which, shell in session.tank.shells key which {
          if shell.is_lying() { <ShellRow which={which} shell={shell}/> }
        }
      </ul>
    </section>
  </div>
}

view CaveRow(which: Size, cave: Cave) {
  is_locked = session.tank.is_locked(which)
  name = "cave {which + 1}"

  <li class="cave">
    <div class="about">
      <div class="title">
        <b>{cave.den.label}</b>
        if words.cave_place(session.tank, which) is some(place) {
          <span class="place">" {place}"</span>
        }
      </div>
      <small>{words.tenancy(session.tank, which)}</small>
    </div>
    <button
      class="small icon"
      aria-label="Narrow {name}"
      data-tip="A narrower doorway"
      disabled={is_locked or cave.den.narrower() is none}
      on.click={if cave.den.narrower() is some(den) { session.swap_cave(which, den) }}
    >
      <Icon name={icons.minus}/>
    </button>
    <span class="doorway">"{cave.den.doorway}"</span>
    <button
      class="small icon"
      aria-label="Widen {name}"
      data-tip="A wider doorway"
      disabled={is_locked or cave.den.wider() is none}
      on.click={if cave.den.wider() is some(den) { session.swap_cave(which, den) }}
    >
      <Icon name={icons.plus}/>
    </button>
    <button
      class="small icon ghost"
      aria-label="Move {name} left"
      disabled={is_locked}
      on.click={session.slide_cave(which, cave.x - nudge)}
    >
      <Icon name={icons.arrow_left}/>
    </button>
    <button
      class="small icon ghost"
      aria-label="Move {name} right"
      disabled={is_locked}
      on.click={session.slide_cave(which, cave.x + nudge)}
    >
      <Icon name={icons.arrow_right}/>
    </button>
  </li>
}

view Minerals() {
  cuttlebones = session.game.aquarium.cuttlebones

  <section class="panel" aria-label="Minerals">
    <h2>"Minerals"</h2>
    <p class="water"><b>"{session.tank.water}"</b>" in the water"</p>
    <button
      class="small"
      aria-label="Add cuttlebone"
      disabled={cuttlebones == 0}
      on.click={session.add_cuttlebone()}
    >
      "Add cuttlebone, +{cuttlebone_minerals}"
    </button>
    <p class="hint stock">"{cuttlebones} left, and one more a day"</p>
    <label>
      <input
        type="checkbox"
        role="switch"
        checked={session.game.aquarium.is_topping_up}
        on.change={session.set_topping_up(checked)}
      />
      "Add it for me"
    </label>
  </section>
}

view ShellRow(which: Size, shell: Shell) {
  owner = session.tank.crayfish.get(shell.owner) else return
  name = words.shell_name(session.tank, which)
  spared = shell.since + ticks_spared - session.tank.ticks
  fate = if shell.fate == :fresh { "food in {words.seconds(spared)}" } else { "left as food" }

  <li class="shed morph-{owner.morph.name}">
    <div class="about">
      <b>"{owner.name}, size {shell.size}"</b><small>"{shell.minerals()} minerals · {fate}"</small>
    </div>
    <button class="small primary" aria-label="Keep {name}" on.click={keep(which)}>"Keep"</button>
    <button
      class="small"
      aria-label="Leave {name}"
      disabled={shell.fate == :left}
      on.click={session.leave_shell(which)}
    >
      "Leave"
    </button>
  </li>
}

// The next row moves up when this one goes, so the second half of a double click is ignored.
action keep(which: Size) {
  skip if running

  session.display_shell(which)
  await sleep(400ms)
}
