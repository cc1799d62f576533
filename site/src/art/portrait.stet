// Pictures of one crayfish by itself.
import browser
import math { pi }
import ../rules/crayfish { Crayfish }
import ./anatomy { draw_crayfish }
import ./look { Look, Pose }
import ./pen { Pen, placed, point }
import ./stage

// A close-up that fills a canvas of 240 by 150 whatever the crayfish's size, so that its seams
// show.
pub fn draw_living(pen: Pen, one: Crayfish, seconds: F64) {
  appearance = look.of_body(one.morph, one.body)
  zoom = 168.0 / stage.body_length(appearance.size)
  pen.clear_rect(0, 0, 240, 150)
  placed(pen, point(96, 75), () => {
    pen.scale(zoom, zoom)
    draw_crayfish(pen, appearance, Pose {
      seconds,
      curl: 0.025 * (seconds * 0.8).sin(),
      spread: 0.7,
    })
  })
}

const specimen_zoom = 1.2

// Specimens are all drawn to one scale, so that a row of them shows the animal growing.
pub fn specimen_pixels(size: Int) -> (Int, Int) {
  length = specimen_zoom * stage.body_length(F64(size))
  ((0.86 * length).to_int_clamped(), (1.48 * length).to_int_clamped())
}

// A specimen is mounted head up.
pub fn draw_specimen(pen: Pen, specimen: Look) {
  length = stage.body_length(specimen.size)
  pen.scale(specimen_zoom, specimen_zoom)
  placed(pen, point(0.43, 0.88) * length, () => {
    pen.rotate(-pi / 2.0)
    draw_crayfish(pen, specimen, Pose { spread: 0.75 })
  })
}
