// The pecking order, and who gets which cave because of it.
import ./body { Body }
import ./cave { Cave }
import ./crayfish { Crayfish }
import ./laws
import ./positions { positions_of }
import ./tank { Tank }

// A whole claw counts for more than a size, and a soft crayfish can't stand up to anyone.
pub fn might(body: Body) -> Int {
  if body.is_soft() { 0 } else { 2 * body.size + body.left_claw + body.right_claw }
}

pub proof fn rank_goes_by_size_and_claws(one: Body, other: Body) {
  require one.soft_ticks == 0

  spec more_size = one.size - other.size
  spec more_claw = one.left_claw + one.right_claw - other.left_claw - other.right_claw
  claim if other.soft_ticks > 0 { might(one) > might(other) }
  claim if more_size >= 0 and more_claw >= 0 and more_size + more_claw > 0 {
    might(one) > might(other)
  }

  claim if more_size == -1 and more_claw == 3 { might(one) > might(other) }
}

// A tie goes to the one that's earlier in the list.
pub spec fn outranks(crayfish: [Crayfish], one: Int, other: Int) -> Bool {
  0 <= one < crayfish.size and 0 <= other < crayfish.size and {
    (its, others) = (might(crayfish[one].body), might(crayfish[other].body))
    its > others or (its == others and one < other)
  }
}

// It's hard, and outranks all the others. While everyone is soft, nobody is on top.
pub spec fn is_on_top(crayfish: [Crayfish], who: Int) -> Bool {
  0 <= who < crayfish.size
    and crayfish[who].body.soft_ticks == 0
    and every other in 0..crayfish.size { other == who or outranks(crayfish, who, other) }
}

// The crayfish's positions in their list, from the top of the order down.
pub fn order(crayfish: [Crayfish]) -> List<Size> {
  claim result.size == crayfish.size and every who in result { who < crayfish.size }
  claim every who in 0..crayfish.size { result.has(who) }
  claim every below in 0..result.size {
    every above in 0..below { outranks(crayfish, result[above], result[below]) }
  }

  positions_of(crayfish).sorted_by(who => -might(crayfish[who].body))
}

pub fn top_of(crayfish: [Crayfish]) -> Size? {
  claim every who: Size { (result == who) == is_on_top(crayfish, who) }

  var top: Size? = none, most = 0
  for who, one in crayfish {
    invariant if top is some(it) { most == might(crayfish[it].body) } else { most == 0 }

    if might(one.body) > most {
      top = who
      most = might(one.body)
    }
  }

  top
}

pub spec fn wants_a_cave(one: Crayfish) -> Bool { one.body.is_growing() and not one.body.is_soft() }

// Of two doorways that admit it, a crayfish likes the snuggest that leaves it room to grow.
pub spec fn suits_as_well(size: Int, doorway: Int, other: Int) -> Bool {
  other == size or size < doorway <= other
}

// The cave is the home of someone who is soft inside it, or who outranks this crayfish.
pub spec fn is_spoken_for(crayfish: [Crayfish], homes: [Size?], cave: Int, who: Int) -> Bool {
  any other, home in homes {
    home == cave
      and other < crayfish.size
      and (crayfish[other].is_hiding() or outranks(crayfish, other, who))
  }
}

// One that wants a cave has a home that it fits, and that suits it as well as any which isn't
// spoken for. It goes without only if all that it fits are. The others have a home only while they
// hide.
pub spec fn has_its_due(crayfish: [Crayfish], caves: [Cave], homes: [Size?], who: Int) -> Bool {
  require 0 <= who < crayfish.size and homes.size == crayfish.size

  one = crayfish[who]
  size = one.body.size
  if not wants_a_cave(one) {
    return homes[who] == if one.is_hiding() { one.inside } else { none }
  }

  (if homes[who] is some(home) { home < caves.size and size <= caves[home].den.doorway })
    and every which, cave in caves {
      if size <= cave.den.doorway and not is_spoken_for(crayfish, homes, which, who) {
        homes[who] is some(home) and suits_as_well(size, caves[home].den.doorway, cave.den.doorway)
      }
    }
}

pub spec fn is_fairly_housed(tank: Tank) -> Bool {
  every who in 0..tank.crayfish.size {
    has_its_due(tank.crayfish, tank.caves, laws.homes_of(tank.crayfish), who)
  }
}

pub spec fn only_homes_changed(was: Tank, now: Tank) -> Bool {
  now.caves == was.caves
    and now.shells == was.shells
    and (now.water, now.supplied, now.ticks) == (was.water, was.supplied, was.ticks)
    and now.crayfish.size == was.crayfish.size
    and every who, one in was.crayfish {
      now.crayfish[who] == Crayfish { ..one, home: now.crayfish[who].home }
    }
}

// Whoever is soft in a cave keeps it. The others choose in pecking order, apart from the fully
// grown, who have nothing left to hide from.
pub fn choose_homes(edit tank: Tank) {
  claim is_fairly_housed(tank) and only_homes_changed(old tank, tank)

  if not is_settled(tank) { tank.set_homes(fair_homes(tank)) }
}

// Nobody would move if the homes were given out again. That's so at nearly every tick, and it's
// much quicker to check than to do.
fn is_settled(tank: Tank) -> Bool {
  claim if result { is_fairly_housed(tank) }

  for who, one in tank.crayfish {
    if one.body.is_growing() and not one.body.is_soft() {
      if would_move(tank, who) { return false }
    } else if one.home != (if one.is_hiding() { one.inside } else { none }) {
      return false
    }
  }

  true
}

// It has outgrown its home, or could have one that suits it better.
fn would_move(tank: Tank, who: Size) -> Bool {
  require who < tank.crayfish.size
  claim if wants_a_cave(tank.crayfish[who]) and not result {
    has_its_due(tank.crayfish, tank.caves, laws.homes_of(tank.crayfish), who)
  }

  one = tank.crayfish[who]
  size = one.body.size
  doorway = one.home.map(home => tank.caves[home].den.doorway)
  if doorway is some(own) and own < size { return true }
  for which, cave in tank.caves {
    is_better = match doorway {
      some(own) => cave.admits(size + 1) and not size < own <= cave.den.doorway
      none => cave.admits(size)
    }

    if is_better and not is_held_against(tank.crayfish, which, who) { return true }
  }

  false
}

fn is_held_against(crayfish: [Crayfish], cave: Size, who: Size) -> Bool {
  require who < crayfish.size
  claim if result { is_spoken_for(crayfish, laws.homes_of(crayfish), cave, who) }

  holder = crayfish.find_where(one => one.home == cave) else return false
  lead = might(crayfish[holder].body) - might(crayfish[who].body)
  crayfish[holder].is_hiding() or lead > 0 or (lead == 0 and holder < who)
}

fn fair_homes(tank: Tank) -> List<Size?> {
  claim result.size == tank.crayfish.size and laws.are_separate_caves(result, tank.caves)
  claim every who in 0..result.size { has_its_due(tank.crayfish, tank.caves, result, who) }

  var homes = tank.crayfish.map(one => if one.is_hiding() { one.inside } else { none })
  turns = order(tank.crayfish)
  for turn, who in turns {
    invariant every other, one in tank.crayfish {
      if wants_a_cave(one) and turns[..turn].has(other) {
        has_its_due(tank.crayfish, tank.caves, homes, other)
      } else {
        homes[other] == if one.is_hiding() { one.inside } else { none }
      }
    }

    body = tank.crayfish[who].body
    if body.is_growing() and not body.is_soft() { homes[who] = favorite_cave(tank, who, homes) }
  }

  homes
}

// A crayfish likes the snuggest cave that leaves it room to grow, and settles for one that just
// fits. Between two alike, it stays where it lives, or else picks one where nobody does.
fn favorite_cave(tank: Tank, who: Size, taken: [Size?]) -> Size? {
  require who < tank.crayfish.size
  spec size = tank.crayfish[who].body.size
  claim if result is some(home) {
    home < tank.caves.size and size <= tank.caves[home].den.doorway and not taken.has(home)
  }

  claim every which, cave in tank.caves {
    if size <= cave.den.doorway and not taken.has(which) {
      result is some(home) and suits_as_well(size, tank.caves[home].den.doorway, cave.den.doorway)
    }
  }

  one = tank.crayfish[who]
  positions_of(tank.caves)
    .filter(cave => tank.caves[cave].admits(one.body.size) and not taken.has(cave))
    .min_by(
      cave => (
        tank.caves[cave].shelter_for(one.body.size) == :tight,
        tank.caves[cave].den.doorway,
        one.home != cave,
        tank.crayfish.any(other => other.home == cave),
      )
    )
}
