// What the pointer is on. There are three ways to be at a crayfish, from the strongest to the
// weakest:
// - On its body or tail, exactly as they're drawn. That alone can tell the crayfish in a crowd
//   apart.
// - In the circle around its chest. That stands in for its claws and legs, which have no outline,
//   and so it wins over a shell or a cave behind them.
// - Just off its body or tail. The circle doesn't reach the end of the tail, and a slip there would
//   drop a pellet. It wins only over bare gravel.
// The last two are near misses, and go to the nearest crayfish.
import ../rules/cave { Cave }
import ../rules/floor { Spot }
import ../rules/tank { Tank }
import ./dens
import ./pen { Point, point }
import ./puppet { Puppet }
import ./stage

pub type Aim = crayfish(Size) | shell(Size) | cave(Size) | gravel(Spot)

// These are shares of a body's length. The circle around a chest or a shed shell is as wide as the
// body is long.
const circle_radius = 0.5
const chest_ahead_of_waist = 0.18
const margin_around_body = 0.15

// Things are tried from the front to the back.
pub fn aim_at(at: Point, tank: Tank, puppets: [Puppet]) -> Aim {
  require puppets.all(it => it.cave is not some(cave) or cave < tank.caves.size)

  // A click on a body or a tail never feeds a crayfish that's beside it or behind it.
  claim every who, it in puppets {
    if is_on_body(at, tank, it) {
      result is :crayfish(fed)
        and fed < puppets.size
        and is_on_body(at, tank, puppets[fed])
        and not puppet.is_behind(puppets, fed, who)
    }
  }

  order = puppet.back_to_front(puppets)
  if order.last_where(who => is_on_body(at, tank, puppets[who])) is some(who) {
    return :crayfish(who)
  }

  behind = aim_past_crayfish(at, tank)
  nearest = order
    .filter(who => is_near_miss(at, puppets[who], behind))
    .min_by(who => puppets[who].gap_to(at).to_int_clamped())
  :crayfish(nearest else return behind)
}

// A tail doesn't get in the way of a drag, since an occupant's fills the doorway.
pub fn cave_to_drag(at: Point, tank: Tank, puppets: [Puppet]) -> Size? {
  if puppets.any(it => is_in_chest_circle(at, it)) { return none }
  if aim_past_crayfish(at, tank) is :cave(which) { which } else { none }
}

fn aim_past_crayfish(at: Point, tank: Tank) -> Aim {
  shell = tank.shells.find_where(
    it => it.is_lying() and is_in_circle(at, stage.point_of(it.spot), F64(it.size))
  )
  if shell is some(which) { return :shell(which) }
  if tank.caves.find_where(cave => is_on_cave(at, cave)) is some(which) { return :cave(which) }
  :gravel(stage.spot_under(at))
}

// What a cave hides of its occupant doesn't count.
fn is_on_body(at: Point, tank: Tank, puppet: Puppet) -> Bool {
  if puppet.cave is some(cave) and not dens.shows_occupant(tank.caves[cave], at) { return false }
  puppet.gap_to(at) <= 0.0
}

// `behind` is what the press would go to if there were no crayfish.
fn is_near_miss(at: Point, puppet: Puppet, behind: Aim) -> Bool {
  is_in_chest_circle(at, puppet) or (behind is :gravel(_) and is_just_off_body(at, puppet))
}

// An occupant's circle stops at its waist, so that there's always a roof to drag its cave by.
fn is_in_chest_circle(at: Point, puppet: Puppet) -> Bool {
  if puppet.cave is not none and at.y < puppet.position.y { return false }
  forward = point(puppet.heading.cos(), stage.slant * puppet.heading.sin())
  chest = puppet.position + forward * (chest_ahead_of_waist * stage.body_length(puppet.size))
  is_in_circle(at, chest, puppet.size)
}

fn is_just_off_body(at: Point, puppet: Puppet) -> Bool {
  puppet.gap_to(at) < margin_around_body * stage.body_length(puppet.size)
}

fn is_in_circle(at: Point, middle: Point, size: F64) -> Bool {
  (at - middle).length() < circle_radius * stage.body_length(size)
}

fn is_on_cave(at: Point, cave: Cave) -> Bool {
  offset = at - stage.cave_foot(cave)
  offset.x.abs() < 0.5 * stage.cave_width(cave) and -0.75 * stage.cave_width(cave) < offset.y < 10.0
}
