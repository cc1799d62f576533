// All that a tank may go through in one step, which is a tick or one of the keeper's moves. The
// code above the tank claims these, and no code calls them.
import ./aquarium { Aquarium }
import ./body { Shelter }
import ./cave { Cave }
import ./crayfish { Crayfish }
import ./laws
import ./tank { Tank }

// A move changes no body, but for a meal in its belly, and turns nobody soft out of a cave.
pub spec fn is_a_move(was: Tank, now: Tank) -> Bool {
  is_same_tank(was, now)
    and now.ticks == was.ticks
    and now.shells.size == was.shells.size
    and every who, one in was.crayfish { only_moved_or_ate(one, now.crayfish[who]) }
}

// A tick gives every crayfish its turn, and each new shell is a cast of its owner as it was.
pub spec fn is_a_tick(was: Tank, now: Tank) -> Bool {
  is_same_tank(was, now)
    and now.ticks == was.ticks + 1
    and now.caves == was.caves
    and new_shells_are_casts(was, now)
    and shells_wait_for_keeper(was, now)
    and every who, one in was.crayfish { had_its_turn(one, now.crayfish[who], was.caves) }
}

// What "Add it for me" does as a step ends, in which `came` cuttlebones joined the stock. Minerals
// come only from that stock, and only with the switch on. Without the last cuttlebone the tank
// would have been short, and it's left short only if there are no more.
pub spec fn tops_up_rightly(was: Aquarium, came: Int, now: Aquarium) -> Bool {
  used = was.cuttlebones + came - now.cuttlebones
  was_needed = laws.minerals_wanted(now.tank.crayfish) > now.tank.water - 30
  now.tank.supplied == was.tank.supplied + 30 * used
    and (used == 0 or (used > 0 and now.is_topping_up and was_needed))
    and not is_left_short(now)
}

pub spec fn is_left_short(now: Aquarium) -> Bool {
  now.is_topping_up
    and now.cuttlebones > 0
    and laws.minerals_wanted(now.tank.crayfish) > now.tank.water
}

// A tick leaves the switch as it is, and brings a cuttlebone if it starts a morning.
pub spec fn restocks_rightly(was: Aquarium, now: Aquarium) -> Bool {
  now.is_topping_up == was.is_topping_up
    and tops_up_rightly(was, cuttlebones_come(was.tank, now.tank), now)
}

pub spec fn cuttlebones_come(was: Tank, now: Tank) -> Int {
  if now.ticks != was.ticks and now.ticks % 300 == 0 { 1 } else { 0 }
}

pub spec fn is_same_tank(was: Tank, now: Tank) -> Bool {
  now.crayfish.size == was.crayfish.size
    and now.caves.size == was.caves.size
    and laws.display_is_kept(was.shells, now.shells)
    and laws.casts_are_kept(was.shells, now.shells)
    and laws.eaten_stay_eaten(was.shells, now.shells)
}

pub spec fn new_shells_are_casts(was: Tank, now: Tank) -> Bool {
  every which in was.shells.size..now.shells.size {
    owner = now.shells[which].owner
    owner < was.crayfish.size
      and laws.is_cast_of(now.shells[which], owner, was.crayfish[owner].body)
  }
}

// Only the keeper puts a shell on display, and has 25 seconds from the molt in which to do it.
pub spec fn shells_wait_for_keeper(was: Tank, now: Tank) -> Bool {
  every which, shell in now.shells {
    if was.shells.get(which) is some(before) {
      is_spared = before.fate == :fresh and now.ticks < before.since + 250
      if is_spared { shell == before } else { shell.fate != :displayed or shell == before }
    } else {
      shell.fate == :fresh and shell.since == now.ticks
    }
  }
}

pub spec fn only_moved_or_ate(was: Crayfish, now: Crayfish) -> Bool {
  body.has_same_claws(was.body, now.body)
    and now.body.size == was.body.size
    and now.body.fullness == was.body.fullness
    and now.body.stored == was.body.stored
    and now.body.soft_ticks == was.body.soft_ticks
    and (if was.is_hiding() { now.inside == was.inside })
}

// A crayfish sheds if and only if it chooses to, in the shelter that it had as the tick began, and
// isn't then away from a home with room to grow.
pub spec fn had_its_turn(was: Crayfish, now: Crayfish, caves: [Cave]) -> Bool {
  shelter = shelter_among(caves, was)
  is_away = is_away_from_roomy_home(caves, was)
  if now.body.size == was.body.size {
    kept_its_shell(was, now) and (is_away or not now.body.chooses_to_shed(shelter))
  } else {
    shed_by_choice(was, now, shelter) and not is_away
  }
}

spec fn is_away_from_roomy_home(caves: [Cave], one: Crayfish) -> Bool {
  home = one.home else return false
  home < caves.size and caves[home].den.doorway > one.body.size and one.inside != home
}

pub spec fn shelter_among(caves: [Cave], one: Crayfish) -> Shelter {
  cave = one.inside else return :open
  if cave < caves.size and caves[cave].den.doorway > one.body.size { :roomy } else { :tight }
}

// It filled out or hardened a little. It lost a claw only if it was soft and in the open, and it
// hasn't left a cave while soft.
pub spec fn kept_its_shell(was: Crayfish, now: Crayfish) -> Bool {
  was_in_danger = was.body.soft_ticks > 0 and was.inside is none
  now.body.fullness == body.fullness_a_tick_later(was.body)
    and now.body.soft_ticks == max(was.body.soft_ticks - 1, 0)
    and now.body.stored >= was.body.stored
    and (body.has_same_claws(was.body, now.body)
      or (was_in_danger and body.lost_a_claw(was.body, now.body)))
    and (if was.is_hiding() and now.body.soft_ticks > 0 { now.inside == was.inside })
}

// It may have taken up the last of its minerals in this same tick.
pub spec fn shed_by_choice(was: Crayfish, now: Crayfish, shelter: Shelter) -> Bool {
  was.body.is_growing()
    and was.body.soft_ticks == 0
    and body.fullness_a_tick_later(was.body) >= shelter.sheds_at
    and was.body.stored + 1 >= 10 * now.body.size
    and body.has_molted(was.body, now.body)
    and now.body.soft_ticks == 200
    and now.inside == if shelter == :roomy { was.inside } else { none }
}

// All that one crayfish's turn can do to another is pinch it, once the scent of its molt has
// spread.
pub spec fn is_left_alone_or_pinched(was: Crayfish, now: Crayfish) -> Bool {
  if now == was { return true }
  was.inside is none
    and now.inside is none
    and 0 < was.body.soft_ticks <= 160
    and body.lost_a_claw(was.body, now.body)
    and (now.body.size, now.body.stored) == (was.body.size, was.body.stored)
    and now.body.soft_ticks == was.body.soft_ticks
}
