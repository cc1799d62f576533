// What a crayfish wants to do next. Nothing here changes the tank.
import random
import ./aquarium { Aquarium }
import ./floor { Spot }
import ./tank { Tank }

const ticks_per_whim = 80

pub type Urge =
  | stay
  | roam(Spot)
  | hide(cave: Size)
  | eat_pellet(Size)
  | eat_shell(Size)
  | hunt(victim: Size)

// Food comes before a fight, so a pellet in the right place can draw a bully off.
pub fn urge_of(aquarium: Aquarium, who: Size) -> Urge {
  claim if aquarium.tank.crayfish[who].body.is_climbing_out() { result == :stay }
  claim if result is :hunt(victim) {
    victim != who and not aquarium.tank.crayfish[victim].body.is_climbing_out()
  }

  claim if result is :eat_shell(which) { aquarium.tank.shells[which].fate == :left }

  tank = aquarium.tank
  one = tank.crayfish[who]
  if one.body.is_soft() { return urge_when_soft(tank, who) }
  if one.busy_ticks > 0 { return :stay }
  if one.body.is_restless() {
    return if one.home is some(cave) { :hide(cave) } else { whim(tank, who) }
  }

  if one.body.has_appetite() and nearest_pellet(aquarium, one.spot) is some(pellet) {
    return :eat_pellet(pellet)
  }

  if nearest_prey(tank, one.spot) is some(victim) { return :hunt(victim) }
  if one.body.has_appetite() and nearest_shell(tank, one.spot) is some(shell) {
    return :eat_shell(shell)
  }

  whim(tank, who)
}

// A soft crayfish in the open crawls for the nearest empty cave that it fits, whoever's home it is.
fn urge_when_soft(tank: Tank, who: Size) -> Urge {
  one = tank.crayfish[who]
  if one.inside is not none or one.body.is_climbing_out() { return :stay }
  refuge = nearest(tank.caves.size, one.spot, cave => {
    is_free = tank.occupant(cave) is none and tank.caves[cave].admits(one.body.size)
    if is_free { tank.caves[cave].doorstep() } else { none }
  })

  :hide(refuge else return :stay)
}

fn nearest_pellet(aquarium: Aquarium, from: Spot) -> Size? {
  nearest(aquarium.pellets.size, from, pellet => aquarium.pellets[pellet].spot)
}

// It takes the scent of a molt a few seconds to spread, which is the keeper's chance.
fn nearest_prey(tank: Tank, from: Spot) -> Size? {
  nearest(tank.crayfish.size, from, who => {
    one = tank.crayfish[who]
    if one.is_exposed() and not one.body.is_climbing_out() { one.spot } else { none }
  })
}

fn nearest_shell(tank: Tank, from: Spot) -> Size? {
  nearest(tank.shells.size, from, which => {
    if tank.shells[which].fate == :left { tank.shells[which].spot } else { none }
  })
}

// Which of `count` things is nearest, leaving out those for which `spot_of` gives none.
fn nearest(count: Size, from: Spot, spot_of: fn(Size) -> Spot?) -> Size? {
  var best: (Int, Size)? = none
  for which in 0..count {
    distance = from.distance_to(spot_of(which) else continue)
    if best is not some((least, _)) or distance < least { best = (distance, which) }
  }

  best?.1
}

// An idle crayfish changes its mind every few seconds. The whim depends only on who it is and the
// time, so the same moves by the keeper always give the same game.
fn whim(tank: Tank, who: Size) -> Urge {
  turn = (tank.ticks + 23 * who) / ticks_per_whim
  is_early = turn < early_fancies.size and who < early_fancies[turn].size
  fancy = if is_early { early_fancies[turn][who] } else { roll_fancy(turn, who) }
  if fancy.is_homesick and tank.crayfish[who].home is some(cave) { return :hide(cave) }
  :roam(fancy.spot)
}

data Fancy { is_homesick: Bool, spot: Spot }

// The dice are slow in a browser, and looking ahead rolls them thousands of times. So the rolls for
// a game's first half hour are made at build time.
const early_fancies: List<List<Fancy>> =
  List.filled_by(225, turn => List.filled_by(5, who => roll_fancy(turn, who)))

fn roll_fancy(turn: Size, who: Size) -> Fancy {
  var dice = random.stream(turn, who)
  is_homesick = dice.below(5) < 2
  spot = floor.nearest_spot(dice.below(floor.width), dice.between(80, floor.depth))
  Fancy { is_homesick, spot }
}
