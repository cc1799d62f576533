// What the pointer is on.
import ../rules/cave { Cave }
import ../rules/floor { Spot }
import ../rules/tank { Tank }
import ./dens
import ./pen { Point, point }
import ./puppet { Puppet }
import ./stage

pub type Aim = crayfish(Size) | shell(Size) | cave(Size) | gravel(Spot)

// Things are tried from the front to the back. A cave's roof wins over its occupant, so that
// there's always something to drag it by.
pub fn aim_at(at: Point, tank: Tank, puppets: [Puppet]) -> Aim {
  // A click on a body or a tail never feeds a crayfish that's beside it or behind it.
  claim every who, it in puppets {
    if is_on_body(at, tank, it) {
      result is :crayfish(fed)
        and fed < puppets.size
        and is_on_body(at, tank, puppets[fed])
        and not puppet.is_behind(puppets, fed, who)
    }
  }

  if puppets.find_where(it => is_on_crayfish(at, it)) is some(who) { return :crayfish(who) }
  shell = tank.shells.find_where(
    it => it.is_lying() and is_near(at, stage.point_of(it.spot), F64(it.size))
  )
  if shell is some(which) { return :shell(which) }
  if tank.caves.find_where(cave => is_on_cave(at, cave)) is some(which) { return :cave(which) }
  :gravel(stage.spot_under(at))
}

// What a cave hides of its occupant doesn't count.
pub fn is_on_body(at: Point, tank: Tank, puppet: Puppet) -> Bool {
  if puppet.cave is some(cave) and not dens.shows_occupant(tank.caves[cave], at) { return false }
  puppet.gap_to(at) <= 0.0
}

fn is_near(at: Point, middle: Point, size: F64) -> Bool {
  (at - middle).length() < 0.5 * stage.body_length(size)
}

fn is_on_crayfish(at: Point, puppet: Puppet) -> Bool {
  if puppet.cave is not none and at.y < puppet.position.y { return false }
  chest = puppet.position
    + point(puppet.heading.cos(), stage.slant * puppet.heading.sin())
      * (0.18 * stage.body_length(puppet.size))
  is_near(at, chest, puppet.size)
}

fn is_on_cave(at: Point, cave: Cave) -> Bool {
  offset = at - stage.cave_foot(cave)
  offset.x.abs() < 0.5 * stage.cave_width(cave) and -0.75 * stage.cave_width(cave) < offset.y < 10.0
}
