// Everything in the tank that moves, from the back to the front.
import browser
import ../rules/aquarium { Aquarium, Pellet, ticks_sinking }
import ../rules/crayfish { Crayfish, Shell }
import ../rules/positions { positions_of }
import ../rules/tank { Tank }
import ./anatomy { draw_crayfish }
import ./dens
import ./lens
import ./look { Look, Pose }
import ./pen { Pen, Point, fill_oval, mix, placed, point }
import ./puppet { Puppet }
import ./scenery
import ./stage
import ./tags { Tag }

pub fn draw(
  pen: Pen,
  aquarium: Aquarium,
  puppets: [Puppet],
  tick_share: F64,
  seconds: F64,
  label_zoom: F64,
) {
  tank = aquarium.tank
  pen.clear_rect(0, 0, stage.width, stage.height)
  scenery.draw_plants(pen, seconds)
  for cave in tank.caves { dens.draw_cave(pen, cave, label_zoom) }
  for shell in tank.shells {
    if shell.is_lying() { draw_shell(pen, tank, shell) }
  }

  back_to_front = puppet.back_to_front(puppets)
  for who in back_to_front { draw_puppet(pen, tank, who, puppets[who], seconds) }
  for pellet in aquarium.pellets { draw_pellet(pen, pellet, tick_share) }
  scenery.draw_water(pen, seconds)
  for who in back_to_front {
    shell = tank.shells.last_where(it => it.owner == who) else continue
    lens.draw(pen, tank.crayfish[who], shell, puppets[who].position, tick_share)
  }

  draw_names(pen, tank, puppets, label_zoom)
}

fn draw_on_gravel(pen: Pen, at: Point, heading: F64, look: Look, pose: Pose) {
  length = stage.body_length(look.size)
  placed(pen, at, () => {
    pen.scale(1, stage.slant)
    if not look.is_empty {
      fill_oval(pen, "rgb(5 20 20 / 0.25)", 3, 9, 0.56 * length, 0.2 * length, heading)
    }

    pen.rotate(heading)
    draw_crayfish(pen, look, pose)
  })
}

fn draw_shell(pen: Pen, tank: Tank, shell: Shell) {
  husk = look.of_shell(tank.crayfish[shell.owner].morph, shell)
  heading = if shell.size % 2 == 0 { 0.4 } else { 2.7 }
  draw_on_gravel(pen, stage.point_of(shell.spot), heading, husk, Pose { curl: 0.16, spread: 0.5 })
}

fn draw_pellet(pen: Pen, pellet: Pellet, tick_share: F64) {
  rest = stage.point_of(pellet.spot)
  to_fall = max(1.0 - (F64(pellet.age) + tick_share) / F64(ticks_sinking), 0.0)
  fill_oval(pen, "rgb(5 20 20 / 0.35)", rest.x + 1.0, rest.y + 5.0, 9, 4)
  draw_morsel(pen, point(rest.x + 14.0 * (to_fall * 9.0).sin(), mix(rest.y, 40.0, to_fall)))
}

pub fn draw_morsel(pen: Pen, at: Point) {
  fill_oval(pen, "#8a3f16", at.x, at.y, 9, 6.5, 0.4)
  fill_oval(pen, "#f0a04b", at.x - 1.0, at.y - 1.5, 7, 4.5, 0.4)
}

fn draw_puppet(pen: Pen, tank: Tank, who: Size, puppet: Puppet, seconds: F64) {
  one = tank.crayfish[who]
  appearance = Look { ..look.of_body(one.morph, one.body), size: puppet.size }
  pose = Pose { ..puppet.pose, seconds: seconds + 1.7 * F64(who) }
  if puppet.cave is some(cave) {
    dens.through_doorway(
      pen,
      tank.caves[cave],
      () => draw_on_gravel(pen, puppet.position, puppet.heading, appearance, pose),
    )
  } else {
    draw_on_gravel(pen, puppet.position, puppet.heading, appearance, pose)
  }
}

// The names keep clear of each other, and of the doorways' numbers. The soft get the best places.
fn draw_names(pen: Pen, tank: Tank, puppets: [Puppet], zoom: F64) {
  var drawn = tank.caves.map(cave => Tag("{cave.den.doorway}", dens.plate_of(cave, zoom), zoom))
  soft_first = positions_of(puppets).sorted_by(who => not tank.crayfish[who].body.is_soft())
  for who in soft_first {
    (one, puppet) = (tank.crayfish[who], puppets[who])
    text = if one.body.is_soft() { "{one.name} · soft" } else { one.name }
    tag = tags.for_name(text, puppet, zoom, drawn)
    tag.draw_thread(pen, puppet)
    tag.draw(pen, if one.is_exposed() { "#b3261e" } else { "rgb(8 28 32 / 0.62)" })
    drawn.push(tag)
  }
}
