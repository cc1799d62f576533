// Everything in the tank that moves, from the back to the front.
import browser
import ../rules/aquarium { Aquarium, Pellet, ticks_sinking }
import ../rules/crayfish { Crayfish, Shell }
import ../rules/tank { Tank }
import ./anatomy { draw_crayfish }
import ./dens
import ./lens
import ./look { Look, Pose }
import ./pen { Pen, Point, fill_oval, mix, placed, point, write }
import ./puppet { Puppet }
import ./scenery
import ./stage

pub fn draw(
  pen: Pen,
  aquarium: Aquarium,
  puppets: [Puppet],
  tick_share: F64,
  seconds: F64,
  label_zoom: F64,
) {
  tank = aquarium.tank
  pen.clear_rect(0, 0, stage.width, stage.height)
  scenery.draw_plants(pen, seconds)
  for cave in tank.caves { dens.draw_cave(pen, cave, label_zoom) }
  for shell in tank.shells {
    if shell.is_lying() { draw_shell(pen, tank, shell) }
  }

  back_to_front = List<Size>
    .filled_by(puppets.size, who => who)
    .sorted_by(who => puppets[who].position.y.to_int_clamped())
  for who in back_to_front { draw_puppet(pen, tank, who, puppets[who], seconds) }
  for pellet in aquarium.pellets { draw_pellet(pen, pellet, tick_share) }
  scenery.draw_water(pen, seconds)
  for who in back_to_front { draw_name(pen, tank.crayfish[who], puppets[who], label_zoom) }
  for who in back_to_front {
    shell = tank.shells.last_where(it => it.owner == who) else continue
    lens.draw(pen, tank.crayfish[who], shell, puppets[who].position, tick_share)
  }
}

fn draw_on_gravel(pen: Pen, at: Point, heading: F64, look: Look, pose: Pose) {
  length = stage.body_length(look.size)
  placed(pen, at, () => {
    pen.scale(1, stage.slant)
    if not look.is_empty {
      fill_oval(pen, "rgb(5 20 20 / 0.25)", 3, 9, 0.56 * length, 0.2 * length, heading)
    }

    pen.rotate(heading)
    draw_crayfish(pen, look, pose)
  })
}

fn draw_shell(pen: Pen, tank: Tank, shell: Shell) {
  husk = look.of_shell(tank.crayfish[shell.owner].morph, shell)
  heading = if shell.size % 2 == 0 { 0.4 } else { 2.7 }
  draw_on_gravel(pen, stage.point_of(shell.spot), heading, husk, Pose { curl: 0.16, spread: 0.5 })
}

fn draw_pellet(pen: Pen, pellet: Pellet, tick_share: F64) {
  rest = stage.point_of(pellet.spot)
  to_fall = max(1.0 - (F64(pellet.age) + tick_share) / F64(ticks_sinking), 0.0)
  fill_oval(pen, "rgb(5 20 20 / 0.35)", rest.x + 1.0, rest.y + 5.0, 9, 4)
  draw_morsel(pen, point(rest.x + 14.0 * (to_fall * 9.0).sin(), mix(rest.y, 40.0, to_fall)))
}

pub fn draw_morsel(pen: Pen, at: Point) {
  fill_oval(pen, "#8a3f16", at.x, at.y, 9, 6.5, 0.4)
  fill_oval(pen, "#f0a04b", at.x - 1.0, at.y - 1.5, 7, 4.5, 0.4)
}

fn draw_puppet(pen: Pen, tank: Tank, who: Size, puppet: Puppet, seconds: F64) {
  one = tank.crayfish[who]
  appearance = Look { ..look.of_body(one.morph, one.body), size: puppet.size }
  pose = Pose { ..puppet.pose, seconds: seconds + 1.7 * F64(who) }
  if puppet.cave is some(cave) {
    dens.through_doorway(
      pen,
      tank.caves[cave],
      () => draw_on_gravel(pen, puppet.position, puppet.heading, appearance, pose),
    )
  } else {
    draw_on_gravel(pen, puppet.position, puppet.heading, appearance, pose)
  }
}

fn draw_name(pen: Pen, one: Crayfish, puppet: Puppet, zoom: F64) {
  // By the front glass, a large name would cover its owner, and so goes above it.
  side = if puppet.position.y + 32.0 * zoom > stage.height + 5.0 { -1.0 } else { 1.0 }
  reach = mix(0.36, 0.8, max(side * puppet.heading.sin(), 0.0))
  gap = reach * stage.slant * stage.body_length(puppet.size) + 16.0 * zoom
  text = if one.body.is_soft() { "{one.name} · soft" } else { one.name }
  color = if one.is_exposed() { "#b3261e" } else { "rgb(8 28 32 / 0.62)" }
  tag(pen, text, puppet.position + point(0, side * gap), color, zoom)
}

// A short label on a rounded plate, moved in from the edges if it would be cut off.
pub fn tag(pen: Pen, text: Str, at: Point, color: Str, zoom: F64) {
  half_width = 12.0 + 4.9 * F64(text.char_count())
  margin = point(min(zoom * half_width, stage.width / 2.0), zoom * 16.0)
  middle = point(
    at.x.clamp(margin.x, stage.width - margin.x),
    at.y.clamp(margin.y, stage.height - margin.y),
  )
  placed(pen, middle, () => {
    pen.scale(zoom, zoom)
    pen.begin_path()
    pen.round_rect(-half_width, -13, 2.0 * half_width, 26, 13)
    pen.fill_style = color
    pen.fill()
    write(pen, text, "#f4fbf7", 17, point(0, 1))
  })
}
