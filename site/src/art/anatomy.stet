// A crayfish seen from above. It faces right, with its waist at the origin, and is drawn 100 units
// long and then scaled to its size. Its own left is toward the top.
import browser
import math { pi }
import ./look { Look, Pose }
import ./pen {
  Pen, Point, fill_oval, gradient, mix, placed, point, stroke, stroke_curve, trace_lines,
  trace_oval,
}
import ./stage

// A box with round corners, which lies along the x axis.
data Slab { back: F64, front: F64, half_width: F64, corner: F64 }

fn Slab.gap_to(self, at: Point) -> F64 {
  along = max(@back - at.x, at.x - @front) + @corner
  across = at.y.abs() - @half_width + @corner
  point(max(along, 0.0), max(across, 0.0)).length() - @corner
}

// The drawing and `gap_to_body` both go by these. The tail starts at `tail_root`, and its fan at
// `fan_root` from the end of the last plate. Each blade of the fan is an oval.
const tail_root = point(-3, 0)
const tail_plates = 5
const plate_length = 7.4
const fan_root = point(1.5, 0)
const fan_angles = [-0.78, 0.78, -0.4, 0.4, 0.0]
const blade_middle = -9.0
const blade_half_length = 9.5
const blade_half_width = 4.3

// A plate with its seam closed, from its own front edge. It overlaps its neighbors a little.
fn plate_outline(plate: Int) -> Slab {
  Slab { back: -plate_length - 0.6, front: 0.4, half_width: 10.8 - 0.85 * F64(plate), corner: 2.8 }
}

fn scale_for(size: F64) -> F64 { stage.body_length(size) / 100.0 }

pub fn draw_crayfish(pen: Pen, look: Look, pose: Pose) {
  scale = scale_for(look.size)
  pen.save()
  pen.scale(scale, scale)
  for (side, claw) in [(-1.0, look.left_claw), (1.0, look.right_claw)] {
    pen.save()
    pen.scale(1, side)
    draw_legs(pen, look, pose, side)
    draw_arm(pen, look, pose, side, claw)
    draw_feelers(pen, look, pose, side)
    pen.restore()
  }

  placed(pen, tail_root, () => draw_tail(pen, look, pose, 0))
  draw_carapace(pen, look)
  pen.restore()
}

// Fills the path as a rounded piece of armor that reaches `half_width` to each side of the x axis.
fn fill_plate(pen: Pen, look: Look, half_width: F64) {
  colors = [look.armor(-13), look.armor(3), look.armor(11), look.armor(1), look.armor(-15)]
  pen.fill_style =
    gradient(pen, point(0, -half_width), point(0, half_width), colors.map(it => it[..]))
  pen.fill()
  stroke(pen, look.armor(-27), 0.7)
}

fn draw_legs(pen: Pen, look: Look, pose: Pose, side: F64) {
  for pair in 0..4 {
    n = F64(pair)
    swing = 0.3 * (pose.gait + n * 2.2 + side * pi / 2.0).sin()
    angle = 1.05 + 0.36 * n + swing
    hip = point(19.0 - 6.5 * n, 9)
    knee = hip + point(angle.cos(), angle.sin()) * 15.0
    toe_angle = angle + 0.5 * (n - 1.2)
    trace_lines(pen, [hip, knee, knee + point(toe_angle.cos(), toe_angle.sin()) * 12.0])
    stroke(pen, look.armor(-22), 2.3)
    trace_lines(pen, [hip, knee])
    stroke(pen, look.armor(2), 2.1)
  }
}

// A claw's size for each of the molts since it was lost.
const claw_scales = [0.0, 0.42, 0.7, 1.0]

fn draw_arm(pen: Pen, look: Look, pose: Pose, side: F64, claw: Int) {
  shoulder = point(25, 8)
  if claw == 0 {
    fill_oval(pen, look.armor(-12), 28, 12.5, 4.5, 3, 0.9)
    fill_oval(pen, look.flesh(), 30, 15, 2.2, 2.2)
    return
  }

  scale = claw_scales[claw]
  sway = 0.05 * (pose.seconds * 1.3 + side).sin()
  elbow = shoulder
    + point(mix(13.0, 9.0, pose.spread), mix(6.0, 16.0, pose.spread)) * mix(0.5, 1.0, scale)
  wrist = elbow + point(11, mix(-1.0, 2.0, pose.spread)) * scale
  trace_lines(pen, [shoulder, elbow, wrist])
  stroke(pen, look.armor(-26), 7.4 * scale)
  stroke(pen, look.armor(-1), 6.0 * scale)
  fill_oval(pen, look.armor(9), elbow.x, elbow.y, 2.8 * scale, 2.4 * scale)

  gape = 0.1 + max(pose.spread - 1.0, 0.0) * (0.7 + 0.7 * (pose.seconds * 11.0).sin()) + sway
  placed(pen, wrist, () => {
    pen.rotate(mix(-0.22, -0.12, pose.spread) + 0.8 * max(pose.spread - 1.0, 0.0) + sway)
    pen.scale(scale, scale)
    draw_pincer(pen, look, gape)
  })
}

pub fn draw_pincer(pen: Pen, look: Look, gape: F64) {
  placed(pen, point(16, -3), () => {
    pen.rotate(-gape)
    pen.begin_path()
    pen.move_to(-2, -3.4)
    pen.quadratic_curve_to(13, -6, 21, 2.6)
    pen.quadratic_curve_to(10, 0.4, -1, 2.8)
    pen.close_path()
    fill_plate(pen, look, 5)
  })

  pen.begin_path()
  pen.move_to(-2, 0)
  pen.bezier_curve_to(-1, -8, 12, -8.6, 18, -6)
  pen.quadratic_curve_to(17, -1, 20, 1.2)
  pen.quadratic_curve_to(30, 2.6, 39, 0.4)
  pen.bezier_curve_to(30, 11, 0, 11, -2, 0)
  fill_plate(pen, look, 8.5)
  for bump in 0..7 {
    n = F64(bump)
    fill_oval(pen, look.armor(26), 4.0 + 2.9 * n, 0.8 + 0.35 * n + 3.4 * (n * 2.4).sin(), 0.8, 0.8)
  }
}

fn draw_feelers(pen: Pen, look: Look, pose: Pose, side: F64) {
  wave = (pose.seconds * 1.7 + side * 1.1).sin()
  tip = point(66.0 + 13.0 * wave, 50.0 - 9.0 * wave)
  stroke_curve(pen, look.armor(12), 0.9, point(41, 3), point(72, 7.0 + 4.0 * wave), tip)
  flick = 1.6 * (pose.seconds * 6.0 + side * 2.0).sin()
  stroke_curve(pen, look.armor(8), 0.7, point(43, 1), point(52, 1), point(57, 4.0 + flick))
  fill_oval(pen, look.armor(-6), 42, 4, 5.5, 2, 0.15)
}

// Draws the tail from this plate back, with the origin at the plate's front edge. The armor is no
// longer when it's tight: each plate just covers less of the flesh under it.
fn draw_tail(pen: Pen, look: Look, pose: Pose, plate: Int) {
  if plate == tail_plates { return draw_fan(pen, look) }
  pen.rotate(pose.curl)
  placed(pen, point(-plate_length, 0), () => draw_tail(pen, look, pose, plate + 1))

  Slab { back, front, half_width, corner } = plate_outline(plate)
  seam = mix(1.2, if plate == 0 { 5.2 } else { 3.9 }, look.strain)
  if look.strain > 0.0 { fill_oval(pen, look.flesh(), -1.8, 0, 4.2, half_width - 0.3) }
  pen.begin_path()
  pen.round_rect(back, -half_width, front - back - seam, 2.0 * half_width, corner)
  fill_plate(pen, look, half_width)
  fill_oval(pen, look.armor(-9), -plate_length + 2.0, 0, 1.5, half_width * 0.34)
}

fn draw_fan(pen: Pen, look: Look) {
  for angle in fan_angles {
    placed(pen, fan_root, () => {
      pen.rotate(angle)
      trace_oval(pen, blade_middle, 0, blade_half_length, blade_half_width)
      fill_plate(pen, look, 5)
      trace_lines(pen, [point(-5, 0), point(-16, 0)])
      stroke(pen, look.armor(-12), 0.5)
    })
  }
}

fn draw_carapace(pen: Pen, look: Look) {
  for side in [-1.0, 1.0] {
    fill_oval(pen, if look.is_empty { look.armor(14) } else { "#10100f" }, 37, 6.6 * side, 2.7, 2.5)
    fill_oval(pen, "rgb(255 255 255 / 0.85)", 37.7, 6.6 * side - 0.7, 0.75, 0.75)
  }

  pen.begin_path()
  pen.move_to(47, 0)
  pen.line_to(36, 4.2)
  pen.bezier_curve_to(32, 10.5, 21, 13.2, 11, 13.2)
  pen.bezier_curve_to(3, 13.2, -4, 12.4, -4, 8)
  pen.quadratic_curve_to(-1.5, 0, -4, -8)
  pen.bezier_curve_to(-4, -12.4, 3, -13.2, 11, -13.2)
  pen.bezier_curve_to(21, -13.2, 32, -10.5, 36, -4.2)
  pen.close_path()
  fill_plate(pen, look, 13.2)

  stroke_curve(pen, look.armor(-18), 0.8, point(22, -11), point(10, 0), point(22, 11))
  for side in [-1.0, 1.0] {
    stroke_curve(
      pen,
      look.armor(-12),
      0.6,
      point(16, 4.0 * side),
      point(7, side),
      point(-2, 4.5 * side),
    )
    for bump in 0..6 {
      n = F64(bump)
      fill_oval(
        pen,
        look.armor(20),
        1.0 + 4.6 * n,
        side * (8.6 - 0.08 * n * n + 1.5 * (n * 2.2).sin()),
        0.65,
        0.65,
      )
    }
  }

  fill_oval(pen, "rgb(255 255 255 / 0.22)", 25, -3, 7, 2, 0.15)
  draw_split(pen, look)
}

// The seam down the back opens last. It's the way out, so it gapes in an empty shell.
fn draw_split(pen: Pen, look: Look) {
  opening = if look.is_empty { 1.6 } else { max(2.0 * look.strain - 1.0, 0.0) }
  if opening == 0.0 { return }
  pen.begin_path()
  pen.move_to(-3, -2.6 * opening)
  pen.quadratic_curve_to(6, -1.4 * opening, 12.0 + 10.0 * opening, 0)
  pen.quadratic_curve_to(6, 1.4 * opening, -3, 2.6 * opening)
  pen.fill_style = if look.is_empty { "rgb(20 25 25 / 0.7)" } else { look.flesh() }
  pen.fill()
}

// The back, the shoulders, the eyes, the snout and its tip. These are fitted by eye to the curves
// that are drawn, and aim.tests holds them to the pixels.
const carapace = [
  Slab { back: -4.0, front: 26.0, half_width: 13.2, corner: 8.0 },
  Slab { back: 8.0, front: 36.0, half_width: 11.2, corner: 11.2 },
  Slab { back: 34.3, front: 39.7, half_width: 9.1, corner: 2.6 },
  Slab { back: 36.0, front: 43.5, half_width: 6.0, corner: 2.0 },
  Slab { back: 36.0, front: 47.3, half_width: 1.0, corner: 1.0 },
]

// A slab is blunter than an oval, so it fits best when it's a little narrower.
const fan_blade = Slab {
  back: blade_middle - blade_half_length,
  front: blade_middle + blade_half_length,
  half_width: blade_half_width - 0.2,
  corner: blade_half_width - 0.2,
}

// How far a point is from the body and tail that `draw_crayfish` draws, or 0 or less if it's on
// them. Claws, legs and feelers don't count.
pub fn gap_to_body(at: Point, size: F64, pose: Pose) -> F64 {
  scale = scale_for(size)
  var here = at / scale, gap = carapace[0].gap_to(here)
  for part in carapace { gap = min(gap, part.gap_to(here)) }

  here -= tail_root
  for plate in 0..tail_plates {
    here = here.turned(-pose.curl)
    gap = min(gap, plate_outline(plate).gap_to(here))
    here.x += plate_length
  }

  here -= fan_root
  for angle in fan_angles { gap = min(gap, fan_blade.gap_to(here.turned(-angle))) }
  gap * scale
}
