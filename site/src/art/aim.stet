// What the pointer is on.
import ../rules/cave { Cave }
import ../rules/floor { Spot }
import ../rules/tank { Tank }
import ./dens
import ./pen { Point, point }
import ./puppet { Puppet }
import ./stage

pub type Aim = crayfish(Size) | shell(Size) | cave(Size) | gravel(Spot)

// Things are tried from the front to the back, and a near miss goes to the nearest crayfish. A
// cave's roof wins over its occupant, so that there's always something to drag it by.
pub fn aim_at(at: Point, tank: Tank, puppets: [Puppet]) -> Aim {
  require puppets.all(it => it.cave is not some(cave) or cave < tank.caves.size)

  // A click on a body or a tail never feeds a crayfish that's beside it or behind it.
  claim every who, it in puppets {
    if is_on_body(at, tank, it) {
      result is :crayfish(fed)
        and fed < puppets.size
        and is_on_body(at, tank, puppets[fed])
        and not puppet.is_behind(puppets, fed, who)
    }
  }

  order = puppet.back_to_front(puppets)
  if order.last_where(who => is_on_body(at, tank, puppets[who])) is some(who) {
    return :crayfish(who)
  }

  scenery = aim_past_crayfish(at, tank)
  nearest = order
    .filter(who => {
      is_near_chest(at, puppets[who]) or (scenery is :gravel(_) and is_near_body(at, puppets[who]))
    })
    .min_by(who => puppets[who].gap_to(at).to_int_clamped())
  :crayfish(nearest else return scenery)
}

// A tail doesn't get in the way of a drag, since an occupant's fills the doorway.
pub fn cave_to_drag(at: Point, tank: Tank, puppets: [Puppet]) -> Size? {
  if puppets.any(it => is_near_chest(at, it)) { return none }
  if aim_past_crayfish(at, tank) is :cave(which) { which } else { none }
}

fn aim_past_crayfish(at: Point, tank: Tank) -> Aim {
  shell = tank.shells.find_where(
    it => it.is_lying() and is_near(at, stage.point_of(it.spot), F64(it.size))
  )
  if shell is some(which) { return :shell(which) }
  if tank.caves.find_where(cave => is_on_cave(at, cave)) is some(which) { return :cave(which) }
  :gravel(stage.spot_under(at))
}

// What a cave hides of its occupant doesn't count.
fn is_on_body(at: Point, tank: Tank, puppet: Puppet) -> Bool {
  if puppet.cave is some(cave) and not dens.shows_occupant(tank.caves[cave], at) { return false }
  puppet.gap_to(at) <= 0.0
}

fn is_near(at: Point, middle: Point, size: F64) -> Bool {
  (at - middle).length() < 0.5 * stage.body_length(size)
}

fn is_near_body(at: Point, puppet: Puppet) -> Bool {
  puppet.gap_to(at) < 0.15 * stage.body_length(puppet.size)
}

fn is_near_chest(at: Point, puppet: Puppet) -> Bool {
  if puppet.cave is not none and at.y < puppet.position.y { return false }
  chest = puppet.position
    + point(puppet.heading.cos(), stage.slant * puppet.heading.sin())
      * (0.18 * stage.body_length(puppet.size))
  is_near(at, chest, puppet.size)
}

fn is_on_cave(at: Point, cave: Cave) -> Bool {
  offset = at - stage.cave_foot(cave)
  offset.x.abs() < 0.5 * stage.cave_width(cave) and -0.75 * stage.cave_width(cave) < offset.y < 10.0
}
