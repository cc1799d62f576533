// What the page says about the crayfish.
import ./art/aim { Aim }
import ./rules/body { Body }
import ./rules/crayfish { Crayfish }
import ./rules/event { Event }
import ./rules/outlook
import ./rules/passing_time { ticks_per_second }
import ./rules/tank { Tank }
import ./rules/timeline { minute }

pub fn seconds(ticks: Int) -> Text { "{ticks.ceil_div(ticks_per_second)} s" }
pub fn percent_of(fullness: Int) -> Int { fullness * 100 / body.full }

pub fn build(of: Body) -> Text {
  molts = of.molts_until_whole()
  claws = if max(of.left_claw, of.right_claw) < body.whole_claw { "claws" } else { "claw" }
  if molts == 0 {
    "Size {of.size}"
  } else {
    "Size {of.size} · {claws} back in {molts.with_noun("molt", "molts")}"
  }
}

pub fn prospects(tank: Tank, who: Size) -> Text {
  require who < tank.crayfish.size
  claim never panics

  match outlook.outlook_of(tank, who) {
    :grown => "Fully grown"
    :hiding(cave) => "Soft, and safe in the {tank.caves[cave].den.label}"
    :exposed => "Soft, and in the open!"
    :hardening_outside => "Hardening in the open"
    :safe(cave) => "Room to molt in the {tank.caves[cave].den.label}"
    :too_tight(cave) => "The {tank.caves[cave].den.label} will be a size too tight"
    :homeless(some(rival)) => "No cave: {tank.crayfish[rival].name} has the one it needs"
    :homeless(none) => "No cave: it needs a doorway of {tank.crayfish[who].body.size + 1}"
  }
}

// `next_molt` is the timeline's.
pub fn progress(tank: Tank, who: Size, next_molt: Int?) -> Text {
  require who < tank.crayfish.size
  claim never panics

  of = tank.crayfish[who].body
  if of.is_soft() { return "Hard in {seconds(of.soft_ticks)}" }
  ticks = outlook.ticks_until_molt(tank, who)
  next = if outlook.is_short_of_minerals(tank, who) {
    "short of minerals"
  } else if ticks > 0 {
    "sheds in {time_to_molt(next_molt, ticks)}"
  } else if outlook.is_going_home_to_shed(tank, who) {
    "going home to shed"
  } else {
    "about to shed"
  }

  "{percent_of(of.fullness)}% full · {next}"
}

// Past the end of the timeline, all there is to go by is how soon its shell will be full.
fn time_to_molt(next_molt: Int?, until_full: Int) -> Text {
  if next_molt is some(ticks) { return seconds(ticks) }
  if until_full > minute { seconds(until_full) } else { "over {seconds(minute)}" }
}

// A tank has three caves at most, and they can't be moved past each other. An only cave needs no
// place to tell it by.
pub fn cave_place(tank: Tank, cave: Size) -> Text? {
  if tank.caves.size == 1 { return none }
  if cave == 0 { "left" } else if cave == tank.caves.size - 1 { "right" } else { "middle" }
}

pub fn tenancy(tank: Tank, cave: Size) -> Text {
  claim never panics

  tenant = tank.crayfish.first_where(one => one.home == cave) else return "Vacant"
  if tank.is_locked(cave) { "{tenant.name} is soft inside" } else { "{tenant.name}'s home" }
}

pub fn why_not_hungry(one: Crayfish) -> Text {
  if one.body.is_soft() { return "{one.name} is too soft to chew." }
  if one.body.is_restless() { return "{one.name} is too near a molt to eat." }
  "{one.name} is still digesting."
}

// What a press would do.
pub fn pointer_hint(tank: Tank, aim: Aim) -> Text {
  match aim {
    :crayfish(who) => {
      one = tank.crayfish[who]
      if one.body.has_appetite() { "Feed {one.name}" } else { why_not_hungry(one) }
    }
    :shell(_) => "Keep this shell"
    :cave(which) => if tank.is_locked(which) { tenancy(tank, which) } else { "Drag to move" }
    :gravel(_) => "Drop a pellet"
  }
}

pub fn account_of(event: Event, tank: Tank) -> Text {
  proved require event.is_about(tank)
  claim never panics

  names = tank.crayfish.map(one => one.name)
  match event {
    :morning => "A cuttlebone came."
    :ate(who) => "{names[who]} had a meal."
    :molted(who, size, :roomy) => "{names[who]} shed safely, and is now size {size}."
    :molted(who, size, :tight) => "{names[who]} shed, and at size {size} is too big for home."
    :molted(who, size, :open) => "{names[who]} shed in the open, and is now size {size}."
    :regrew(who, 0) => "{names[who]} has two whole claws again."
    :regrew(who, _) => "Part of {names[who]}'s claw grew back."
    :hardened(who) => "{names[who]}'s new shell hardened."
    :grew_up(who) => "{names[who]} is fully grown."
    :pinched(who, by) => "{names[by]} pinched off one of {names[who]}'s claws."
    :evicted(who, by) => "{names[by]} took {names[who]}'s cave."
    :took_the_top(who) => "{names[who]} is now top of the pecking order."
    :shell_eaten(which, by) => {
      eater = by.map(who => names[who]) else "The snails"
      "{eater} ate {shell_name(tank, which)}, which gave back {tank.shells[which].minerals()} minerals."
    }
    :shell_displayed(which) => "You kept {shell_name(tank, which)}."
  }
}

pub fn shell_name(tank: Tank, which: Size) -> Text {
  shell = tank.shells[which]
  "{tank.crayfish[shell.owner].name}'s size {shell.size} shell"
}
