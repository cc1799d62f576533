// Halfway through a change of doorways, another one can look better, and then the first again. So
// once the keeper starts on the change that's asked for, the adviser sees it through.
import ./aquarium { Aquarium }
import ./cave { Den }
import ./concern { Concern }
import ./event { Event }
import ./forecast
import ./game { Game }
import ./passing_time { ticks_per_second }
import ./pecking
import ./remedy { Remedy }
import ./tank { Tank }

const ticks_of_patience = 10 * ticks_per_second

// `pressed_at` is the tick of the latest press of − or +.
data Errand { remedy: Remedy, pressed_at: Size }

pub type Adviser { errand: Errand? = none }

pub fn Adviser.new() -> Adviser { Adviser {} }

// The change that it holds, if any, would help in this tank, and isn't done yet.
pub spec fn Adviser.is_sound(self, tank: Tank) -> Bool {
  if @errand is some(errand) {
    errand.remedy.would_help(tank) and not errand.remedy.is_done(tank)
  }
}

pub fn Adviser.change_held(self) -> Remedy? { @errand?.remedy }

pub fn Adviser.chief_concern(self, aquarium: Aquarium, costly_meals: [Size]) -> Concern {
  claim if result is :worth_feeding(who) { not costly_meals.has(who) }

  concern.chief_concern(aquarium, costly_meals, begun: @change_held())
}

// The change of doorways that the line asks for, if it asks for one.
pub fn Adviser.request(self, aquarium: Aquarium, costly_meals: [Size]) -> Remedy? {
  claim if @is_sound(aquarium.tank) and result is some(change) { change.would_help(aquarium.tank) }
  claim if @errand is some(held) { result == held.remedy }
  claim if @chief_concern(aquarium, costly_meals) is :needs_room(_) | :no_doorway_helps(_) {
    result == remedy.best_remedy(aquarium.tank)
  }

  match @chief_concern(aquarium, costly_meals) {
    :under_way(change) | :needs_room(change) => change
    else => none
  }
}

spec fn distance(one: Den, other: Den) -> Int { (Int(one.doorway) - other.doorway).abs() }

pub spec fn is_on_the_way(was: Den, now: Den, goal: Den) -> Bool {
  distance(was, now) == 1 and distance(now, goal) < distance(was, goal)
}

spec fn has_one_new_den(was: Tank, now: Tank, which: Size, den: Den) -> Bool {
  now.caves.size == was.caves.size and every i, cave in was.caves {
    now.caves[i].den == (if i == which { den } else { cave.den })
  }
}

// Makes a press of − or +, and returns false if the cave is locked.
pub fn Adviser.swap_cave(edit self, edit game: Game, which: Size, den: Den) -> Bool {
  proved require @is_sound(game.aquarium.tank)

  spec before = old game.aquarium.tank
  spec wanted = old @request(game.aquarium, forecast.of(game.aquarium).costly_meals())

  claim result == not before.is_locked(which)
  claim if result { has_one_new_den(before, game.aquarium.tank, which, den) }

  // No press locks a cave, so none can bar the rest of the way.
  claim every cave in 0..before.caves.size {
    game.aquarium.tank.is_locked(cave) == before.is_locked(cave)
  }

  // After a press on the way, the very same change is asked for, unless it's done. After any other
  // press, nothing is held.
  claim if result {
    if wanted is some(it)
        and is_on_the_way(before.caves[which].den, den, it.dens[which])
        and not it.is_done(game.aquarium.tank) {
      every costly: List<Size> { @chief_concern(game.aquarium, costly) == :under_way(it) }
    } else {
      @errand is none
    }
  }

  // Once the doorways that were asked for are all set, the named crayfish has room in the real
  // tank.
  claim if wanted is some(it) and it.is_done(game.aquarium.tank) {
    it.has_helped(game.aquarium.tank)
  }

  claim @is_sound(game.aquarium.tank)

  asked = @request(game.aquarium, forecast.of(game.aquarium).costly_meals())
  was = game.aquarium.tank.caves[which].den
  is_made = game.make(:swap_cave(which, den))
  proof if asked is some(change) { follows_through(change, before, game.aquarium.tank) }
  if not is_made { return false }
  @errand = none
  if asked is some(change) and is_one_nearer(was, den, change.dens[which]) {
    if not change.is_done(game.aquarium.tank) {
      @errand = Errand { remedy: change, pressed_at: game.aquarium.tank.ticks }
    }
  }

  true
}

proof fn follows_through(change: Remedy, was: Tank, now: Tank) {
  require change.would_help(was)
    and remedy.differs_by_presses(was, now)
    and pecking.is_fairly_housed(now)
  claim change.would_help(now) and (if change.is_done(now) { change.has_helped(now) })

  remedy.helps_after_presses(change, was, now)
  if change.is_done(now) { remedy.helps_when_done(change, now) }
}

fn is_one_nearer(was: Den, now: Den, goal: Den) -> Bool {
  if was.doorway < goal.doorway { return now == was.wider() }
  was != goal and now == was.narrower()
}

pub fn Adviser.hear(edit self, event: Event) {
  claim @errand is none or identical(self, old self)

  is_meal = event is :ate(_) | :shell_eaten(_, some(_))
  if is_meal or event is :molted(_, _, _) | :hardened(_) | :grew_up(_) { @errand = none }
}

// This is called after each tick. A press can't stop a change from helping, as remedy.stet proves.
pub fn Adviser.look_again(edit self, tank: Tank) {
  claim (@errand is not none)
    == (old @errand is some(held)
      and tank.ticks < held.pressed_at + 100
      and held.remedy.would_help(tank))
  claim if @errand is some(now) {
    old @errand is some(held)
      and now.pressed_at == held.pressed_at
      and now.remedy == Remedy { ..held.remedy, losers: now.remedy.losers }
  }

  errand = @errand.take() else return
  if tank.ticks - errand.pressed_at >= ticks_of_patience { return }
  @errand = errand.remedy.judged_again(tank).map(it => Errand { ..errand, remedy: it })
}
