// The rules move a crayfish in steps, ten times a second. Its puppet glides after it, turns, and
// works its legs. Nothing in the rules depends on a puppet.
import math { pi, tau }
import ../rules/aquarium { Aquarium }
import ../rules/crayfish { Crayfish }
import ../rules/instinct
import ../rules/positions { positions_of }
import ./anatomy
import ./look { Pose }
import ./pen { Point, mix, point }
import ./stage

const facing_the_glass = pi / 2.0

// `cave` is the one whose doorway hides part of the puppet.
pub data Puppet {
  position: Point,
  heading: F64,
  size: F64,
  pose: Pose = Pose {},
  cave: Size? = none,
}

pub fn cast_for(aquarium: Aquarium) -> List<Puppet> {
  List.filled_by(aquarium.tank.crayfish.size, who => {
    one = aquarium.tank.crayfish[who]
    heading = if one.inside is none { 0.5 + 2.2 * F64(who) } else { facing_the_glass }
    Puppet { position: mark_of(aquarium, who), heading, size: F64(one.body.size), cave: one.inside }
  })
}

pub fn Puppet.depth(self) -> Int { @position.y.to_int_clamped() }

// Of two that are level, the later in the list is in front.
pub spec fn is_behind(puppets: [Puppet], one: Int, other: Int) -> Bool {
  0 <= one < puppets.size
    and 0 <= other < puppets.size
    and (puppets[one].depth(), one) < (puppets[other].depth(), other)
}

// The order in which they're drawn.
pub fn back_to_front(puppets: [Puppet]) -> List<Size> {
  claim every who: Size { result.has(who) == (who < puppets.size) }
  claim every later in 0..result.size {
    every earlier in 0..later { is_behind(puppets, result[earlier], result[later]) }
  }

  positions_of(puppets).sorted_by(who => puppets[who].depth())
}

// How far a point in the picture is from its body and tail, or 0 or less if it's on them.
pub fn Puppet.gap_to(self, at: Point) -> F64 {
  offset = at - @position
  anatomy.gap_to_body(point(offset.x, offset.y / stage.slant).turned(-@heading), @size, @pose)
}

// Where the puppet should be. A crayfish backs into its cave, and keeps its claws outside.
fn mark_of(aquarium: Aquarium, who: Size) -> Point {
  one = aquarium.tank.crayfish[who]
  if one.inside is some(cave) {
    return stage.cave_foot(aquarium.tank.caves[cave]) - point(0, 0.24 * length_of(one))
  }

  var mark = stage.point_of(one.spot)
  for other_one, other in aquarium.tank.crayfish {
    if other_one != who and other.inside is none { mark += elbow_room(one, other, who < other_one) }
  }

  mark
}

fn length_of(one: Crayfish) -> F64 { stage.body_length(F64(one.body.size)) }

// The rules let crayfish walk through each other, so their puppets step aside.
fn elbow_room(one: Crayfish, other: Crayfish, is_first: Bool) -> Point {
  apart = stage.point_of(one.spot)
    - stage.point_of(other.spot)
    + point(0, if is_first { 0.5 } else { -0.5 })
  overlap = 0.46 * (length_of(one) + length_of(other)) - apart.length()
  if overlap > 0.0 { apart * (0.45 * overlap / apart.length()) } else { Point {} }
}

// The share of a gap that closes in this time, if it closes at `rate` times its size each second.
fn closing(rate: F64, seconds: F64) -> F64 { 1.0 - (-rate * seconds).exp() }

pub fn Puppet.follow(edit self, aquarium: Aquarium, who: Size, seconds: F64) {
  one = aquarium.tank.crayfish[who]
  gap = mark_of(aquarium, who) - @position
  step = gap * closing(5.0, seconds)
  @position += step
  @pose.gait += step.length() * 0.16
  @size = mix(@size, F64(one.body.size), closing(0.9, seconds))
  if one.inside is not none or @position.y > stage.cave_line + 10.0 { @cave = one.inside }

  is_walking = gap.length() > 4.0 and not one.body.is_climbing_out()
  wanted = if one.inside is not none {
    facing_the_glass
  } else if is_walking {
    gap.y.atan2(gap.x)
  } else {
    @heading
  }

  turn = (wanted - @heading + pi).floor_mod(tau) - pi
  @heading += turn * closing(5.0, seconds)
  @pose.curl = mix(@pose.curl, (-0.14 * turn).clamp(-0.2, 0.2), closing(6.0, seconds))
  @pose.spread = mix(@pose.spread, spread_for(aquarium, who), closing(5.0, seconds))
}

fn spread_for(aquarium: Aquarium, who: Size) -> F64 {
  one = aquarium.tank.crayfish[who]
  if one.inside is not none or one.body.is_soft() or one.busy_ticks > 0 { return 0.15 }
  if instinct.urge_of(aquarium, who) is :hunt(_) { 1.45 } else { 0.9 }
}
