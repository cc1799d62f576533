// A molt is best done out of sight, so a lens in the water above shows it close up. It follows the
// crayfish's own clock, and so stops when the game is paused.
import browser
import math { pi }
import ../rules/body
import ../rules/crayfish { Crayfish, Shell }
import ./anatomy { draw_crayfish }
import ./look { Look, Pose }
import ./pen { Pen, Point, fill_oval, mix, placed, point, ramp, stroke, trace_oval, write }
import ./stage

const ticks_shown = 75.0
const radius = 122.0
const level = 148.0

// `shell` is the last one that the crayfish shed, and `over` is where the crayfish is in the
// picture.
pub fn draw(pen: Pen, one: Crayfish, shell: Shell, over: Point, tick_share: F64) {
  progress = (F64(body.ticks_soft - one.body.soft_ticks) + tick_share) / ticks_shown
  opening = ramp(progress, 0.0, 0.07) - ramp(progress, 0.93, 1.0)
  if opening <= 0.0 { return }

  middle = point(over.x.clamp(radius + 10.0, stage.width - radius - 10.0), level)
  for i in 1..=2 {
    bubble = middle + point(0, radius + 17.0 * F64(i))
    trace_oval(pen, bubble.x, bubble.y, opening * 8.0 / F64(i), opening * 8.0 / F64(i))
    stroke(pen, "#d8f3ea", 2)
  }

  placed(pen, middle, () => {
    pen.scale(opening, opening)
    fill_oval(pen, "rgb(7 28 34 / 0.93)", 0, 0, radius, radius)
    stroke(pen, "#d8f3ea", 4)
    pen.clip()
    draw_molt(pen, one, shell, progress)
    caption = if progress < 0.62 { "{one.name} sheds" } else { "Size {one.body.size}!" }
    write(pen, caption, "#f6e9c8", 17, point(0, radius - 27.0))
  })
}

// The shell heaves and splits, the crayfish kicks out of it backward, and then it swells.
fn draw_molt(pen: Pen, one: Crayfish, shell: Shell, progress: F64) {
  out = ramp(progress, 0.26, 0.58)
  swelling = ramp(progress, 0.6, 0.86)
  heave = (progress * 70.0).sin() * (1.0 - ramp(progress, 0.5, 0.62))
  husk = look.of_shell(one.morph, shell)
  zoom = 112.0 / stage.body_length(husk.size)
  pen.save()
  pen.scale(zoom, zoom)

  placed(pen, point(-16, mix(-8.0, -54.0, out)) / zoom, () => {
    worn = Look { ..husk, strain: 1.0, pallor: 0.0, is_empty: false }
    pose = Pose { curl: 0.07 * heave * (1.0 - out), spread: 0.5 }
    draw_crayfish(pen, husk, pose)
    pen.global_alpha = 1.0 - ramp(progress, 0.24, 0.4)
    draw_crayfish(pen, worn, pose)
  })

  placed(pen, point(-18.0 - 26.0 * (out * pi).sin(), mix(-8.0, 30.0, out)) / zoom, () => {
    claws_of = if swelling > 0.3 { look.of_body(one.morph, one.body) } else { husk }
    soft = Look { ..claws_of, size: husk.size + swelling, pallor: 0.9, is_empty: false }
    pen.global_alpha = ramp(progress, 0.24, 0.34)
    draw_crayfish(pen, soft, Pose {
      seconds: progress * 7.0,
      curl: 0.2 * heave,
      spread: 0.6 * swelling,
    })
  })

  pen.restore()
}
