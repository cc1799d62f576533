// Pictures of one crayfish by itself.
import browser
import ../rules/crayfish { Crayfish }
import ./anatomy { draw_crayfish }
import ./look { Pose }
import ./pen { Pen, placed, point }
import ./stage

// A close-up that fills a canvas of 240 by 150 whatever the crayfish's size, so that its seams
// show.
pub fn draw_living(pen: Pen, one: Crayfish, seconds: F64) {
  appearance = look.of_body(one.morph, one.body)
  zoom = 168.0 / stage.body_length(appearance.size)
  pen.clear_rect(0, 0, 240, 150)
  placed(pen, point(96, 75), () => {
    pen.scale(zoom, zoom)
    draw_crayfish(pen, appearance, Pose {
      seconds,
      curl: 0.025 * (seconds * 0.8).sin(),
      spread: 0.7,
    })
  })
}
