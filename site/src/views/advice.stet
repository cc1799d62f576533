// A line under the tank that says what most needs doing. It's also how the game is taught.
import icons { Icon }
import ../ahead
import ../current
import ../rules/concern { Concern }
import ../rules/outlook { outlook_of }
import ../rules/remedy { Remedy }
import ../rules/tank { Tank }
import ../session
import ../words

const add_a_cuttlebone = "There aren't enough minerals for the next molt. Add a cuttlebone."

pub view Advice() {
  worry = current.play.adviser.chief_concern(session.tank, ahead.forecast.costly_meals())
  is_urgent = worry is :in_danger(_)

  <p class="advice panel" class.urgent={is_urgent} role="status">
    <Icon name={if is_urgent { icons.triangle_alert } else { icons.lightbulb }}/>
    <span>{advice_on(worry, session.tank, session.game.aquarium.cuttlebones)}</span>
  </p>
}

fn advice_on(worry: Concern, tank: Tank, cuttlebones: Size) -> Text {
  match worry {
    :under_way(change) => steps_of(change, tank)
    :in_danger(who) => alarm_for(tank, who)
    :unsheltered(who) => shelter_advice(tank, who, cuttlebones)
    :short_of_minerals if cuttlebones > 0 => add_a_cuttlebone
    :short_of_minerals => "There aren't enough minerals for the next molt. An eaten shell gives some back, and a cuttlebone comes each morning."
    :fresh_shell(which) => "{words.shell_name(tank, which)} is lying on the gravel. Keep it for the cabinet, or leave it and get its {tank.shells[which].minerals()} minerals back."
    :worth_feeding(who) => "{tank.crayfish[who].name} has a cave with room to molt in, so this is a good time for a meal."
    :calm => "All is well. Watch the seams."
    :all_grown => "Everyone is grown. The cabinet below tells each of their lives."
  }
}

fn alarm_for(tank: Tank, who: Size) -> Text {
  one = tank.crayfish[who]
  caves = List<Size>.filled_by(tank.caves.size, cave => cave)
  has_refuge =
    caves.any(cave => tank.occupant(cave) is none and tank.caves[cave].admits(one.body.size))
  if has_refuge or caves.all(cave => tank.is_locked(cave)) {
    "{one.name} is soft in the open! Drop several pellets far from it to draw the others off."
  } else {
    "{one.name} is soft in the open! Give it an empty cave with a doorway of {one.body.size} or more, or drop pellets to draw the others off."
  }
}

// Of those who lack room, `nearest` is the nearest to its molt.
fn shelter_advice(tank: Tank, nearest: Size, cuttlebones: Size) -> Text {
  if remedy.best_remedy(tank) is some(best) { return steps_of(best, tank) }

  // Waiting frees no cave if whoever has one can't shed.
  if cuttlebones > 0 and outlook.mineral_shortfall(tank) > 0 { return add_a_cuttlebone }
  "No doorway will help {tank.crayfish[nearest].name} yet, so don't feed it."
}

// Says what's still to be changed, and who still has room to lose.
fn steps_of(change: Remedy, tank: Tank) -> Text {
  var settings = List<Text>()
  for which, den in change.dens {
    if den != tank.caves[which].den { settings.push("{cave_name(tank, which)} to {den.doorway}") }
  }

  losers = change.losers
    .filter(who => outlook_of(tank, who) is :safe(_))
    .map(who => tank.crayfish[who].name)
  warning = match losers {
    [] => ""
    [loser] => " {loser} will lose its room."
    else => " {listed(losers)} will lose their room."
  }

  // With three caves to name, a phone has no space left to say how.
  verb = if settings.size < 3 { "Use − and + to set" } else { "Set" }
  "{tank.crayfish[change.who].name} needs room to molt. {verb} {listed(settings)}.{warning}"
}

fn cave_name(tank: Tank, which: Size) -> Text {
  if words.cave_place(tank, which) is some(place) { "the {place} cave" } else { "the cave" }
}

fn listed(items: [Text]) -> Text {
  if items.size <= 2 { return items.join(" and ") }
  "{items[..items.size - 1].join(", ")} and {items[items.size - 1]}"
}
