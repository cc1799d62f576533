// What the pointer is on.
import ../rules/cave { Cave }
import ../rules/floor { Spot }
import ../rules/tank { Tank }
import ./pen { Point, point }
import ./puppet { Puppet }
import ./stage

pub type Aim = crayfish(Size) | shell(Size) | cave(Size) | gravel(Spot)

// Things are tried from the front to the back. A cave's roof wins over its occupant, so that
// there's always something to drag it by.
pub fn aim_at(at: Point, tank: Tank, puppets: [Puppet]) -> Aim {
  if puppets.find_where(puppet => is_on_crayfish(at, puppet)) is some(who) { return :crayfish(who) }
  shell = tank.shells.find_where(
    it => it.is_lying() and is_near(at, stage.point_of(it.spot), F64(it.size))
  )
  if shell is some(which) { return :shell(which) }
  if tank.caves.find_where(cave => is_on_cave(at, cave)) is some(which) { return :cave(which) }
  :gravel(stage.spot_under(at))
}

fn is_near(at: Point, middle: Point, size: F64) -> Bool {
  (at - middle).length() < 0.5 * stage.body_length(size)
}

fn is_on_crayfish(at: Point, puppet: Puppet) -> Bool {
  if puppet.cave is not none and at.y < puppet.position.y { return false }
  chest = puppet.position
    + point(puppet.heading.cos(), stage.slant * puppet.heading.sin())
      * (0.18 * stage.body_length(puppet.size))
  is_near(at, chest, puppet.size)
}

fn is_on_cave(at: Point, cave: Cave) -> Bool {
  offset = at - stage.cave_foot(cave)
  offset.x.abs() < 0.5 * stage.cave_width(cave) and -0.75 * stage.cave_width(cave) < offset.y < 10.0
}
