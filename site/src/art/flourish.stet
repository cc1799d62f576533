// Brief decorations that mark what has just happened. They aren't saved, and change nothing.
import browser
import ../rules/crayfish { Morph }
import ./anatomy
import ./look { Look }
import ./pen { Pen, Point, fill_oval, mix, placed, point, ramp }
import ./scene
import ./stage
import ./tags { Tag }

pub type Kind = morsel | cuttlebone | silt | lost_claw(Morph, size: F64) | words(Text)

pub data Flourish { kind: Kind, at: Point, seconds: F64 = 0.0 }

table lifetime(kind: Kind) -> F64 {
  :morsel => 0.5
  :silt   => 0.9
  else    => 2.8
}

pub fn Flourish.is_over(self) -> Bool { @seconds >= lifetime(@kind) }

pub fn Flourish.draw(self, pen: Pen, label_zoom: F64) {
  progress = min(@seconds / lifetime(@kind), 1.0)
  pen.save()
  pen.global_alpha = 1.0 - ramp(progress, 0.7, 1.0)
  match @kind {
    :morsel => scene.draw_morsel(pen, @at - point(0, 150.0 * (1.0 - ramp(progress, -0.7, 0.8))))
    :cuttlebone =>
      placed(pen, @at + point(0, 210.0 * progress), () => draw_cuttlebone(pen, progress))
    :silt => placed(pen, @at, () => draw_silt(pen, progress))
    :lost_claw(morph, size) => placed(pen, @at + point(70, -190) * progress.sqrt(), () => {
      scale = stage.body_length(size) / 100.0
      pen.scale(scale, scale)
      pen.rotate(6.0 * progress)
      anatomy.draw_pincer(pen, Look { morph, size, left_claw: 0, right_claw: 0, pallor: 0.7 }, 0.3)
    })
    :words(text) =>
      Tag(text, @at - point(0, 55.0 + 45.0 * progress), label_zoom).draw(pen, "#7a5410")
  }

  pen.restore()
}

fn draw_cuttlebone(pen: Pen, progress: F64) {
  for i in 0..24 {
    n = F64(i)
    reach = progress * (30.0 + 5.0 * n)
    fill_oval(
      pen,
      "rgb(255 255 245 / 0.7)",
      reach * (n * 2.4).cos(),
      reach * (0.6 * (n * 2.4).sin() - 0.4),
      2,
      2,
    )
  }

  left = mix(1.0, 0.3, progress)
  tilt = 0.5 * (progress * 8.0).sin()
  fill_oval(pen, "#d9d5c3", 0, 0, 46.0 * left, 17.0 * left, tilt)
  fill_oval(pen, "#fffdf2", 0, -2, 40.0 * left, 12.0 * left, tilt)
}

fn draw_silt(pen: Pen, progress: F64) {
  for i in -4..=4 {
    puff = 14.0 + 20.0 * progress
    rise = 16.0 * progress * F64((i + 4) % 3)
    fill_oval(
      pen,
      "rgb(190 185 150 / 0.22)",
      F64(i) * mix(16.0, 28.0, progress),
      -rise,
      puff,
      0.7 * puff,
    )
  }
}
