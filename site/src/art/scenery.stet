// The water, the gravel and the plants.
import browser
import random
import ./pen {
  Pen, Point, fill_oval, gradient, hsl, mix, point, stroke, stroke_curve, trace_lines, trace_oval,
}
import ./stage { height, horizon, width }

// This is everything that never moves. It has thousands of pebbles, so it's painted once and kept.
pub fn paint_backdrop(pen: Pen) {
  pen.fill_style = gradient(pen, point(0, 0), point(0, horizon + 40.0), [
    "#3fa39c", "#1c6f74", "#124a55", "#0e3540",
  ])
  pen.fill_rect(0, 0, width, height)
  paint_far_weeds(pen)
  paint_driftwood(pen)
  paint_gravel(pen)
}

fn paint_far_weeds(pen: Pen) {
  var dice = random.new(3)
  for _ in 0..90 {
    x = dice.float() * width
    tall = 60.0 + 220.0 * dice.float() * dice.float()
    lean = 70.0 * (dice.float() - 0.5)
    color = hsl(172.0, 50.0, 17.0 + 8.0 * dice.float(), 0.5)
    stroke_curve(
      pen,
      color,
      4.0 + 6.0 * dice.float(),
      point(x, horizon + 20.0),
      point(x - lean, horizon - tall * 0.6),
      point(x + lean, horizon - tall),
    )
  }
}

// A branch is a run of overlapping discs, which shrink toward its tip.
fn paint_branch(pen: Pen, color: Str, thickness: F64, from: Point, by_way_of: Point, to: Point) {
  for step in 0..=200 {
    along = F64(step) / 200.0
    at = (from * (1.0 - along) + by_way_of * along) * (1.0 - along)
      + (by_way_of * (1.0 - along) + to * along) * along
    radius = mix(thickness, 1.5, along) * (1.0 + 0.09 * (along * 31.0).sin())
    fill_oval(pen, color, at.x, at.y + 4.0 * (along * 13.0).sin(), radius, radius)
  }
}

fn paint_driftwood(pen: Pen) {
  color = "#134049"
  paint_branch(pen, color, 32, point(1150, 370), point(960, 200), point(640, 175))
  paint_branch(pen, color, 15, point(1010, 275), point(930, 180), point(965, 75))
  paint_branch(pen, color, 10, point(870, 218), point(790, 170), point(755, 95))
  paint_branch(pen, color, 6, point(962, 185), point(1010, 160), point(1040, 110))
  for (x, across, down) in [(90.0, 130.0, 70.0), (250.0, 90.0, 42.0), (1120.0, 140.0, 55.0)] {
    fill_oval(pen, color, x, horizon + 5.0, across, down)
  }
}

fn gravel_edge(x: F64) -> F64 { horizon + 9.0 * (x / 130.0).sin() + 5.0 * (x / 47.0).sin() }

fn paint_gravel(pen: Pen) {
  edge = List.filled_by(61, i => point(20.0 * F64(i), gravel_edge(20.0 * F64(i))))
  trace_lines(pen, edge + [point(width, height), point(0, height)])
  pen.fill_style =
    gradient(pen, point(0, horizon), point(0, height), ["#27504f", "#66765f", "#8d8763", "#7a7052"])
  pen.fill()

  // The pebbles grow and brighten toward the glass.
  var dice = random.new(7)
  for i in 0..3600 {
    nearness = (F64(i) / 3600.0).pow(1.35)
    x = dice.float() * width
    radius = mix(2.2, 6.5, nearness) * (0.6 + dice.float())
    y = mix(gravel_edge(x) + 3.0, height, nearness)
    hue = mix(165.0, 42.0, min(nearness * 3.5, 1.0)) + 24.0 * (dice.float() - 0.5)
    lightness = mix(23.0, 44.0, min(nearness * 2.2, 1.0)) + 13.0 * (dice.float() - 0.5)
    fill_oval(pen, "rgb(10 30 30 / 0.18)", x, y + radius * 0.3, radius, radius * 0.65)
    fill_oval(pen, hsl(hue, 17.0, lightness), x, y, radius, radius * 0.62, dice.float() - 0.5)
  }
}

pub fn draw_plants(pen: Pen, seconds: F64) {
  var dice = random.new(11)
  for (root, blades) in [(35.0, 9), (150.0, 5), (520.0, 4), (1040.0, 5), (1165.0, 9)] {
    for _ in 0..blades {
      x = root + 60.0 * (dice.float() - 0.5)
      tall = (90.0 + 25.0 * F64(blades)) * (0.55 + 0.55 * dice.float())
      lean = (x - root) * 1.6 + 16.0 * (seconds * 0.7 + x * 0.05).sin()
      draw_blade(
        pen,
        x,
        tall,
        lean,
        hsl(115.0 + 40.0 * dice.float(), 42.0, 25.0 + 15.0 * dice.float()),
      )
    }
  }
}

fn draw_blade(pen: Pen, x: F64, tall: F64, lean: F64, color: Str) {
  foot = horizon + 30.0 + 9.0 * x.sin()
  pen.begin_path()
  pen.move_to(x - 3.0, foot)
  pen.bezier_curve_to(
    x - 12.0,
    foot - tall * 0.4,
    x - lean * 0.3 - 8.0,
    foot - tall * 0.7,
    x + lean,
    foot - tall,
  )
  pen.bezier_curve_to(
    x - lean * 0.3 + 8.0,
    foot - tall * 0.7,
    x + 4.0,
    foot - tall * 0.4,
    x + 3.0,
    foot,
  )
  pen.fill_style = color
  pen.fill()
}

// Shafts of light, the ripple of the surface and a stream of bubbles, which go over everything
// else.
pub fn draw_water(pen: Pen, seconds: F64) {
  pen.fill_style =
    gradient(pen, point(0, 0), point(0, 560), ["rgb(235 255 225 / 0.13)", "rgb(235 255 225 / 0)"])
  for i in 0..5 {
    x = 60.0 + 235.0 * F64(i) + 30.0 * (seconds * 0.25 + F64(i) * 2.0).sin()
    wide = 55.0 + 25.0 * (seconds * 0.4 + F64(i) * 1.3).sin()
    trace_lines(pen, [
      point(x, 0),
      point(x + wide, 0),
      point(x + wide * 2.2 + 130.0, 560),
      point(x + 130.0, 560),
    ])
    pen.fill()
  }

  ripple = List.filled_by(61, i => {
    point(
      20.0 * F64(i),
      16.0 + 3.0 * (F64(i) * 0.5 + seconds * 1.4).sin() + 2.0 * (F64(i) * 0.23 - seconds).sin(),
    )
  })

  trace_lines(pen, ripple + [point(width, 0), point(0, 0)])
  pen.fill_style = "rgb(215 250 240 / 0.3)"
  pen.fill()

  for i in 0..12 {
    risen = (seconds * 0.2 + F64(i) * 0.618).floor_mod(1.0)
    radius = 2.0 + F64(i % 4) + 2.0 * risen
    trace_oval(
      pen,
      100.0 + 10.0 * (risen * 9.0 + F64(i)).sin(),
      mix(horizon, 20.0, risen),
      radius,
      radius,
    )
    stroke(pen, "rgb(225 255 250 / 0.5)", 1.3)
  }
}
