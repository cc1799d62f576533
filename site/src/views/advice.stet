// A line under the tank that says what most needs doing. It's also how the game is taught.
import icons { Icon }
import ../rules/concern { Concern }
import ../rules/outlook
import ../rules/tank { Tank }
import ../session
import ../words

pub view Advice() {
  worry = concern.chief_concern(session.tank)
  is_urgent = worry is :in_danger(_)

  <p class="advice panel" class.urgent={is_urgent} role="status">
    <Icon name={if is_urgent { icons.triangle_alert } else { icons.lightbulb }}/>
    <span>{advice_on(worry, session.tank, session.game.aquarium.cuttlebones)}</span>
  </p>
}

fn advice_on(worry: Concern, tank: Tank, cuttlebones: Size) -> Text {
  match worry {
    :in_danger(who) => {
      one = tank.crayfish[who]
      "{one.name} is soft in the open! Give it an empty cave with a doorway of {one.body.size} or more, or drop pellets to draw the others off."
    }
    :unsheltered(who) => shelter_advice(tank, who)
    :short_of_minerals if cuttlebones > 0 =>
      "There aren't enough minerals for the next molt. Add a cuttlebone."
    :short_of_minerals => "There aren't enough minerals for the next molt. An eaten shell gives some back, and a cuttlebone comes each morning."
    :fresh_shell(which) => "{words.shell_name(tank, which)} is lying on the gravel. Keep it for the cabinet, or leave it and get its {tank.shells[which].minerals()} minerals back."
    :worth_feeding(who) => "{tank.crayfish[who].name} has a cave with room to molt in, so this is a good time for a meal."
    :calm => "All is well. Watch the seams."
    :all_grown => "Everyone is grown. The cabinet below tells each of their lives."
  }
}

fn shelter_advice(tank: Tank, who: Size) -> Text {
  one = tank.crayfish[who]
  needed = one.body.size + 1
  widen = "{one.name} will be size {needed} after its molt. Widen a doorway to {needed} with the + beside a cave."
  if one.home is not none { return widen }
  rival = tank.crayfish[outlook.rival_of(tank, who) else return widen]
  if rival.body.is_soft() {
    return "{one.name} needs the cave that {rival.name} is hardening in. Don't hurry it with meals, and give it a doorway of {needed} elsewhere if you can."
  }

  if rival.body.size > needed {
    return "{one.name} needs a doorway of just {needed}, which {rival.name} is too big to get through."
  }

  "{rival.name} outranks {one.name}, and has the cave that it needs. Give them a doorway of {needed} each, or feed {rival.name} until it's too big to get in."
}
