// Everything in the tank that moves, from the back to the front.
import browser
import ../rules/aquarium { Aquarium }
import ./dens
import ./pen { Pen }
import ./scenery
import ./stage

pub fn draw(pen: Pen, aquarium: Aquarium, seconds: F64) {
  pen.clear_rect(0, 0, stage.width, stage.height)
  scenery.draw_plants(pen, seconds)
  for cave in aquarium.tank.caves { dens.draw_cave(pen, cave) }
  scenery.draw_water(pen, seconds)
}
