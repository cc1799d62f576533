// The one thing that the keeper would do best to see to next. All of the choosing is here, and
// views/advice.stet only puts it into words.
import ./aquarium { Aquarium }
import ./body
import ./outlook { outlook_of }
import ./positions { positions_of }
import ./remedy { Remedy }
import ./tank { Tank }

// `needs_a_cave` and `needs_pellets` are the two alarms for a crayfish that's soft in the open.
pub type Concern =
  | under_way(Remedy)
  | needs_a_cave(who: Size)
  | needs_pellets(who: Size)
  | needs_room(Remedy)
  | no_doorway_helps(who: Size)
  | fresh_shell(which: Size)
  | needs_cuttlebone
  | out_of_cuttlebone
  | worth_feeding(who: Size)
  | calm
  | all_grown

// A crayfish without a roomy cave becomes urgent when its molt is this near.
const urgent_ticks = 400

// This is the whole order of the advice. `begun` is a change of doorways that the keeper has
// started on, and `costly_meals` are the crayfish whose meal would cost someone a claw.
pub fn chief_concern(aquarium: Aquarium, costly_meals: [Size], begun: Remedy? = none) -> Concern {
  // The search for a change of doorways goes one call deeper for each of at most three caves.
  claim never panics except ["deep recursion"]
  claim if result is :worth_feeding(who) { not costly_meals.has(who) }
  claim if begun is some(change) {
    result == :under_way(change)
  } else {
    result is not :under_way(_)
  }

  claim if result is :needs_room(change) { change == remedy.best_remedy(aquarium.tank) }
  claim if result is :no_doorway_helps(_) { remedy.best_remedy(aquarium.tank) is none }

  tank = aquarium.tank
  if begun is some(change) { return :under_way(change) }
  if tank.crayfish.find_where(one => one.is_exposed()) is some(who) {
    return if would_a_cave_help(tank, who) { :needs_a_cave(who) } else { :needs_pellets(who) }
  }

  unsheltered = nearest_molt(tank, who => outlook_of(tank, who) is :too_tight(_) | :homeless(_))
  if unsheltered is some(who) and outlook.ticks_until_molt(tank, who) <= urgent_ticks {
    return lack_of_room(aquarium, who)
  }

  if tank.shells.find_where(shell => shell.fate == :fresh) is some(which) {
    return :fresh_shell(which)
  }

  if tank.crayfish.all(one => one.body.is_grown()) { return :all_grown }
  if outlook.mineral_shortfall(tank) > 0 {
    return if aquarium.cuttlebones > 0 { :needs_cuttlebone } else { :out_of_cuttlebone }
  }

  hungry = nearest_molt(tank, who => needs_a_meal(tank, who) and not costly_meals.has(who))
  if hungry is some(who) { return :worth_feeding(who) }
  if unsheltered is some(who) { lack_of_room(aquarium, who) } else { :calm }
}

// Of those who lack room, `nearest` is the nearest to its molt.
pub fn lack_of_room(aquarium: Aquarium, nearest: Size) -> Concern {
  claim if remedy.best_remedy(aquarium.tank) is some(best) {
    result == :needs_room(best)
  } else {
    result is :needs_cuttlebone | :no_doorway_helps(_)
  }

  if remedy.best_remedy(aquarium.tank) is some(best) { return :needs_room(best) }

  // Waiting frees no cave if whoever has one can't shed.
  is_short = outlook.mineral_shortfall(aquarium.tank) > 0
  if is_short and aquarium.cuttlebones > 0 { :needs_cuttlebone } else { :no_doorway_helps(nearest) }
}

// No empty cave fits this soft crayfish yet, and there's one that the keeper is free to change.
fn would_a_cave_help(tank: Tank, who: Size) -> Bool {
  size = tank.crayfish[who].body.size
  caves = positions_of(tank.caves)
  has_refuge = caves.any(cave => tank.occupant(cave) is none and tank.caves[cave].admits(size))
  not has_refuge and caves.any(cave => not tank.is_locked(cave))
}

fn needs_a_meal(tank: Tank, who: Size) -> Bool {
  of = tank.crayfish[who].body
  outlook_of(tank, who) is :safe(_)
    and of.has_appetite()
    and of.fullness_with_meals() < body.restless_fullness
}

fn nearest_molt(tank: Tank, is_counted: fn(Size) -> Bool) -> Size? {
  positions_of(tank.crayfish).filter(is_counted).min_by(who => outlook.ticks_until_molt(tank, who))
}
