// The one thing that the keeper would do best to see to next.
import ./body
import ./outlook { Outlook, outlook_of }
import ./remedy { Remedy }
import ./tank { Tank }

// Only the adviser knows of a change of doorways that's `under_way`.
pub type Concern =
  | under_way(Remedy)
  | in_danger(who: Size)
  | unsheltered(who: Size)
  | short_of_minerals
  | fresh_shell(which: Size)
  | worth_feeding(who: Size)
  | calm
  | all_grown

// A crayfish without a roomy cave becomes urgent when its molt is this near.
const urgent_ticks = 400

// `costly_meals` are the crayfish whose meal would cost someone a claw.
pub fn chief_concern(tank: Tank, costly_meals: [Size]) -> Concern {
  claim never panics
  claim if result is :worth_feeding(who) { not costly_meals.has(who) }

  if tank.crayfish.find_where(one => one.is_exposed()) is some(who) { return :in_danger(who) }
  unsheltered = nearest_molt(tank, who => outlook_of(tank, who) is :too_tight(_) | :homeless(_))
  if unsheltered is some(who) and outlook.ticks_until_molt(tank, who) <= urgent_ticks {
    return :unsheltered(who)
  }

  if tank.shells.find_where(shell => shell.fate == :fresh) is some(which) {
    return :fresh_shell(which)
  }

  if tank.crayfish.all(one => one.body.is_grown()) { return :all_grown }
  if outlook.mineral_shortfall(tank) > 0 { return :short_of_minerals }
  hungry = nearest_molt(tank, who => needs_a_meal(tank, who) and not costly_meals.has(who))
  if hungry is some(who) { return :worth_feeding(who) }
  :unsheltered(unsheltered else return :calm)
}

fn needs_a_meal(tank: Tank, who: Size) -> Bool {
  of = tank.crayfish[who].body
  outlook_of(tank, who) is :safe(_)
    and of.has_appetite()
    and of.fullness + of.belly < body.restless_fullness
}

fn nearest_molt(tank: Tank, is_counted: fn(Size) -> Bool) -> Size? {
  List<Size>
    .filled_by(tank.crayfish.size, who => who)
    .filter(is_counted)
    .min_by(who => outlook.ticks_until_molt(tank, who))
}
