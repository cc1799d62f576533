// Short labels on rounded plates. `zoom` is how much they're enlarged for a small screen.
import browser
import ./pen { Pen, Point, mix, placed, point, stroke, trace_lines, write }
import ./puppet { Puppet }
import ./stage

const half_height = 13.0

pub data Tag { text: Text, middle: Point, zoom: F64 }

fn half_width(text: Str) -> F64 { 12.0 + 4.9 * F64(text.char_count()) }

// It's moved in from the edges if it would be cut off.
pub fn Tag.new(text: Str, at: Point, zoom: F64) -> Tag {
  (side, top) = (min(zoom * half_width(text), stage.width / 2.0), zoom * 16.0)
  middle = point(at.x.clamp(side, stage.width - side), at.y.clamp(top, stage.height - top))
  Tag { text, middle, zoom }
}

fn Tag.overlaps(self, other: Tag) -> Bool {
  apart = (other.middle - @middle) / @zoom
  apart.x.abs() < half_width(@text) + half_width(other.text) and apart.y.abs() < 2.0 * half_height
}

pub fn Tag.draw(self, pen: Pen, color: Str) {
  half = half_width(@text)
  placed(pen, @middle, () => {
    pen.scale(@zoom, @zoom)
    pen.begin_path()
    pen.round_rect(-half, -half_height, 2.0 * half, 2.0 * half_height, half_height)
    pen.fill_style = color
    pen.fill()
    write(pen, @text, "#f4fbf7", 17, point(0, 1))
  })
}

// A name goes under its crayfish. If it would then cover one of the `others`, or the front glass
// would push it over its owner, it goes in the first clear place above.
pub fn for_name(text: Str, puppet: Puppet, zoom: F64, others: [Tag]) -> Tag {
  is_by_glass = puppet.position.y + 29.0 * zoom > stage.height
  var tag = Tag(text, beside(puppet, if is_by_glass { -1.0 } else { 1.0 }, zoom), zoom)
  for step in 0..50 {
    if not others.any(other => other.overlaps(tag)) { break }
    tag = Tag(text, beside(puppet, -1.0, zoom) - point(0, 7.0 * zoom * F64(step)), zoom)
  }

  tag
}

// A name that has been moved a long way is tied to its owner by a thread.
pub fn Tag.draw_thread(self, pen: Pen, puppet: Puppet) {
  if @middle.y > beside(puppet, -1.0, @zoom).y - half_height * @zoom { return }
  trace_lines(pen, [@middle + point(0, half_height * @zoom), puppet.position])
  stroke(pen, "rgb(244 251 247 / 0.8)", 1.5 * @zoom)
}

// `side` is 1 for below and -1 for above. The claws reach further than the tail.
fn beside(puppet: Puppet, side: F64, zoom: F64) -> Point {
  reach = mix(0.36, 0.8, max(side * puppet.heading.sin(), 0.0))
  gap = reach * stage.slant * stage.body_length(puppet.size) + 16.0 * zoom
  puppet.position + point(0, side * gap)
}
