// Short ways to draw the shapes that every picture here is made of.
import browser
import math { tau }

pub type Pen = CanvasRenderingContext2D

pub data Point { x: F64 = 0.0, y: F64 = 0.0 }
pub Point is vector

pub fn point(x: F64, y: F64) -> Point { Point { x, y } }
pub fn Point.length(self) -> F64 { @x.hypot(@y) }

pub fn Point.turned(self, angle: F64) -> Point {
  point(@x * angle.cos() - @y * angle.sin(), @x * angle.sin() + @y * angle.cos())
}

pub fn mix(from: F64, to: F64, share: F64) -> F64 { from + (to - from) * share }

// Rises smoothly from 0 to 1 as `value` goes from `from` to `to`.
pub fn ramp(value: F64, from: F64, to: F64) -> F64 {
  share = ((value - from) / (to - from)).clamp(0.0, 1.0)
  share * share * (3.0 - 2.0 * share)
}

pub fn hsl(hue: F64, saturation: F64, lightness: F64, alpha: F64 = 1.0) -> Text {
  "hsl({hue.round()} {saturation.round()}% {lightness.round()}% / {alpha.to_fixed(3)})"
}

pub fn trace_oval(pen: Pen, x: F64, y: F64, across: F64, down: F64, turn: F64 = 0.0) {
  pen.begin_path()
  pen.ellipse(x, y, across, down, turn, 0, tau)
}

pub fn fill_oval(pen: Pen, color: Str, x: F64, y: F64, across: F64, down: F64, turn: F64 = 0.0) {
  trace_oval(pen, x, y, across, down, turn)
  pen.fill_style = color
  pen.fill()
}

pub fn trace_lines(pen: Pen, points: [Point]) {
  pen.begin_path()
  for each_point in points { pen.line_to(each_point.x, each_point.y) }
}

pub fn stroke(pen: Pen, color: Str, width: F64) {
  pen.stroke_style = color
  pen.line_width = width
  pen.line_cap = :round
  pen.line_join = :round
  pen.stroke()
}

pub fn stroke_curve(pen: Pen, color: Str, width: F64, from: Point, by_way_of: Point, to: Point) {
  pen.begin_path()
  pen.move_to(from.x, from.y)
  pen.quadratic_curve_to(by_way_of.x, by_way_of.y, to.x, to.y)
  stroke(pen, color, width)
}

// The colors are spaced evenly from one point to the other.
pub fn gradient(pen: Pen, from: Point, to: Point, colors: [Str]) -> CanvasGradient {
  blend = pen.create_linear_gradient(from.x, from.y, to.x, to.y)
  for i, color in colors { blend.add_color_stop(F64(i) / F64(colors.size - 1), color) }
  blend
}

// Draws with the origin at `origin`, and puts the pen back as it was afterwards.
pub fn placed(pen: Pen, origin: Point, draw: fn()) {
  pen.save()
  pen.translate(origin.x, origin.y)
  draw()
  pen.restore()
}

pub fn write(pen: Pen, text: Str, color: Str, size: F64, at: Point) {
  pen.font = "600 {size}px system-ui, sans-serif"
  pen.text_align = :center
  pen.text_baseline = :middle
  pen.fill_style = color
  pen.fill_text(text, at.x, at.y)
}
