// The caves. Each is drawn with its doorstep at the origin and a doorway 100 units wide, and then
// scaled, so that the doorway is always in true proportion to the crayfish that fit it.
import browser
import math { pi }
import ../rules/cave { Cave, Den }
import ./pen {
  Pen, Point, fill_oval, gradient, placed, point, stroke, stroke_curve, trace_lines, trace_oval,
  write,
}
import ./stage

const door_height = 92.0

pub fn draw_cave(pen: Pen, cave: Cave, label_zoom: F64) {
  foot = stage.cave_foot(cave)
  scale = stage.door_width(cave) / 100.0
  placed(pen, foot, () => {
    pen.scale(scale, scale)
    fill_oval(pen, "rgb(5 20 22 / 0.35)", 8, 0, 138, 20)
    draw_outside(pen, cave.den)
    trace_doorway(pen)
    pen.fill_style =
      gradient(pen, point(0, -door_height), point(0, 0), ["#03090b", "#061114", "#1c2826"])
    pen.fill()
    stroke(pen, "rgb(0 0 0 / 0.3)", 5)
  })

  placed(pen, plate_of(cave, label_zoom), () => {
    pen.scale(label_zoom, label_zoom)
    fill_oval(pen, "#f3e7c6", 0, 0, 13, 13)
    stroke(pen, "#5b4423", 2)
    write(pen, "{cave.den.doorway}", "#3a2a12", 18, point(0, 1))
  })
}

// The middle of the plate that has the doorway's number.
pub fn plate_of(cave: Cave, label_zoom: F64) -> Point {
  door_top = door_height * stage.door_width(cave) / 100.0
  stage.cave_foot(cave) - point(0, door_top + 4.0 + 13.0 * label_zoom)
}

// Draws a cave's occupant, which shows only through the doorway and on the gravel in front of it.
pub fn through_doorway(pen: Pen, cave: Cave, draw: fn()) {
  foot = stage.cave_foot(cave)
  scale = stage.door_width(cave) / 100.0
  pen.save()
  placed(pen, foot, () => {
    pen.scale(scale, scale)
    trace_doorway(pen)
    pen.rect(-400, -1, 800, 500)
  })

  pen.clip()
  draw()
  pen.restore()

  placed(pen, foot, () => {
    pen.scale(scale, scale)
    trace_doorway(pen)
    pen.fill_style = gradient(pen, point(0, -door_height), point(0, -10), [
      "#03090b", "rgb(3 9 11 / 0.5)", "rgb(3 9 11 / 0)",
    ])
    pen.fill()
  })
}

// Whether `through_doorway` lets the occupant show at this point.
pub fn shows_occupant(cave: Cave, at: Point) -> Bool {
  offset = (at - stage.cave_foot(cave)) / (stage.door_width(cave) / 100.0)
  up_the_arch = min(offset.y - (50.0 - door_height), 0.0)
  offset.y >= -1.0 or point(offset.x, up_the_arch).length() <= 50.0
}

fn trace_doorway(pen: Pen) {
  pen.begin_path()
  pen.move_to(-50, 0)
  pen.arc(0, 50.0 - door_height, 50, pi, 0)
  pen.line_to(50, 0)
  pen.close_path()
}

fn draw_outside(pen: Pen, den: Den) {
  match den {
    :pipe => draw_pipe(pen)
    :teacup => draw_teacup(pen)
    :coconut => draw_coconut(pen)
    :flowerpot => draw_flowerpot(pen)
    :log => draw_log(pen)
    :slates => draw_slates(pen)
    :grotto => draw_grotto(pen)
  }
}

// Fills the path with light from the left.
fn fill_lit(pen: Pen, colors: [Str]) {
  pen.fill_style = gradient(pen, point(-120, -120), point(120, -40), colors)
  pen.fill()
  stroke(pen, "rgb(10 15 15 / 0.45)", 3)
}

fn trace_dome(pen: Pen, x: F64, across: F64, tall: F64) {
  pen.begin_path()
  pen.move_to(x - across, 0)
  pen.bezier_curve_to(
    x - across * 1.12,
    -tall * 1.33,
    x + across * 1.12,
    -tall * 1.33,
    x + across,
    0,
  )
  pen.close_path()
}

fn draw_pipe(pen: Pen) {
  for x in [64.0, 44.0, 24.0] {
    trace_dome(pen, x, 80.0, 140.0 + x * 0.2)
    fill_lit(pen, ["#b9714a", "#7e4128"])
  }

  trace_dome(pen, 0, 92, 150)
  fill_lit(pen, ["#e6a273", "#b0653d"])
}

fn draw_teacup(pen: Pen) {
  trace_oval(pen, 112, -82, 34, 42, 0.3)
  stroke(pen, "#aebfc6", 15)
  pen.begin_path()
  pen.round_rect(-46, -186, 92, 30, 8)
  fill_lit(pen, ["#f4f6f0", "#a9bcc4"])
  trace_dome(pen, 0, 112, 172)
  fill_lit(pen, ["#ffffff", "#dfe8e6", "#9db2bc"])
  stroke_curve(pen, "#3f69b5", 8, point(-109, -20), point(0, -8), point(109, -20))
  for (x, y) in [(-80.0, -62.0), (80.0, -62.0), (-56.0, -122.0), (56.0, -122.0)] {
    for petal in 0..3 {
      fill_oval(pen, "#4a76c2", x, y, 15, 4.5, F64(petal) * pi / 3.0)
    }
  }
}

fn draw_coconut(pen: Pen) {
  trace_dome(pen, 0, 118, 168)
  fill_lit(pen, ["#9a6a40", "#6a4225", "#3f2616"])
  for i in -7..=7 {
    x = 15.0 * F64(i)
    color = if i % 2 == 0 { "rgb(220 175 120 / 0.3)" } else { "rgb(35 18 8 / 0.35)" }
    stroke_curve(pen, color, 3, point(x * 0.2, -162), point(x * 1.1, -140), point(x * 1.06, -6))
  }

  draw_moss(pen, -30, -160)
}

fn draw_flowerpot(pen: Pen) {
  trace_lines(pen, [point(-102, -30), point(-72, -172), point(72, -172), point(102, -30)])
  pen.close_path()
  fill_lit(pen, ["#ec9560", "#c9683a", "#8f4226"])
  fill_oval(pen, "#e9a070", 0, -172, 72, 11)
  fill_oval(pen, "#4a2213", 0, -172, 13, 4)
  pen.begin_path()
  pen.round_rect(-114, -40, 228, 40, 6)
  fill_lit(pen, ["#f0a06c", "#cf6f40", "#96472a"])
  trace_lines(pen, [point(34, -78), point(52, -104), point(46, -120), point(62, -148)])
  stroke(pen, "#6b2f18", 2.5)
}

fn draw_log(pen: Pen) {
  stroke_curve(pen, "#4d3622", 26, point(60, -110), point(84, -150), point(104, -168))
  trace_dome(pen, 0, 118, 156)
  fill_lit(pen, ["#6e5033", "#3c2a1a"])
  trace_dome(pen, 0, 102, 140)
  fill_lit(pen, ["#dcb67f", "#a57a48"])
  for ring in [88.0, 75.0, 63.0] {
    trace_dome(pen, 0, ring, ring + 40.0)
    stroke(pen, "rgb(90 55 20 / 0.45)", 2.5)
  }

  draw_moss(pen, -52, -140)
}

fn draw_slates(pen: Pen) {
  for (x, y, wide) in [
    (-116.0, -30.0, 232.0), (-104.0, -58.0, 216.0), (-110.0, -86.0, 210.0), (-98.0, -114.0, 204.0),
    (-82.0, -142.0, 156.0),
  ] {
    pen.begin_path()
    pen.round_rect(x, y, wide, 30, 9)
    fill_lit(pen, ["#8fa0a8", "#61727d", "#3e4b56"])
  }

  draw_moss(pen, 34, -144)
}

fn draw_grotto(pen: Pen) {
  for (x, y, across, down) in [
    (0.0, -60.0, 80.0, 58.0), (-58.0, -84.0, 42.0, 38.0), (60.0, -82.0, 42.0, 40.0),
    (-80.0, -30.0, 39.0, 33.0), (80.0, -28.0, 39.0, 31.0), (0.0, -118.0, 56.0, 32.0),
  ] {
    trace_oval(pen, x, y, across, down)
    fill_lit(pen, ["#b5ad9a", "#837d70", "#524f49"])
  }

  draw_moss(pen, -56, -120)
}

fn draw_moss(pen: Pen, x: F64, y: F64) {
  for i in 0..9 {
    color = if i % 2 == 0 { "#4f8a3c" } else { "#6aa84a" }
    fill_oval(pen, color, x + 7.0 * F64(i - 4), y + 6.0 * (F64(i) * 2.4).sin(), 11, 8)
  }
}
