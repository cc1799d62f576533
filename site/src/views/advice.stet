// A line under the tank that says what most needs doing. It's also how the game is taught.
// rules/concern.stet chooses what to say, and only the words are here.
import icons { Icon }
import ../ahead
import ../current
import ../rules/concern { Concern }
import ../rules/remedy { Remedy }
import ../rules/tank { Tank }
import ../session
import ../words

pub view Advice() {
  worry = current.play.adviser.chief_concern(session.game.aquarium, ahead.forecast.costly_meals())
  is_urgent = worry is :needs_a_cave(_) | :needs_pellets(_)

  <p class="advice panel" class.urgent={is_urgent} role="status">
    <Icon name={if is_urgent { icons.triangle_alert } else { icons.lightbulb }}/>
    <span>{advice_on(worry, session.tank)}</span>
  </p>
}

pub fn advice_on(worry: Concern, tank: Tank) -> Text {
  match worry {
    :under_way(change) | :needs_room(change) => steps_of(change, tank)
    :needs_a_cave(who) => "{tank.crayfish[who].name} is soft in the open! Give it an empty cave with a doorway of {tank.crayfish[who].body.size} or more, or drop pellets to draw the others off."
    :needs_pellets(who) => "{tank.crayfish[who].name} is soft in the open! Drop several pellets far from it to draw the others off."
    :no_doorway_helps(who) =>
      "No doorway will help {tank.crayfish[who].name} yet, so don't feed it."
    :fresh_shell(which) => "{words.shell_name(tank, which)} is lying on the gravel. Keep it for the cabinet, or leave it and get its {tank.shells[which].minerals()} minerals back."
    :needs_cuttlebone => "There aren't enough minerals for the next molt. Add a cuttlebone."
    :out_of_cuttlebone => "There aren't enough minerals for the next molt. An eaten shell gives some back, and a cuttlebone comes each morning."
    :worth_feeding(who) => "{tank.crayfish[who].name} has a cave with room to molt in, so this is a good time for a meal."
    :calm => "All is well. Watch the seams."
    :all_grown => "Everyone is grown. The cabinet below tells each of their lives."
  }
}

fn steps_of(change: Remedy, tank: Tank) -> Text {
  settings = change.still_to_change(tank)
    .map(which => "{cave_name(tank, which)} to {change.dens[which].doorway}")
  losers = change.still_to_lose(tank).map(who => tank.crayfish[who].name)
  warning = match losers {
    [] => ""
    [loser] => " {loser} will lose its room."
    else => " {listed(losers)} will lose their room."
  }

  // With three caves to name, a phone has no space left to say how.
  verb = if settings.size < 3 { "Use − and + to set" } else { "Set" }
  "{tank.crayfish[change.who].name} needs room to molt. {verb} {listed(settings)}.{warning}"
}

fn cave_name(tank: Tank, which: Size) -> Text {
  if words.cave_place(tank, which) is some(place) { "the {place} cave" } else { "the cave" }
}

fn listed(items: [Text]) -> Text {
  if items.size <= 2 { return items.join(" and ") }
  "{items[..items.size - 1].join(", ")} and {items[items.size - 1]}"
}
