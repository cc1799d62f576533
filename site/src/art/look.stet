// How one crayfish, or one empty shell, is to be drawn.
import ../rules/body { Body, Claw }
import ../rules/crayfish { Morph, Shell }
import ./pen { hsl, mix, ramp }

data Dye { hue: F64, saturation: F64, lightness: F64 }

table dye_of(morph: Morph) -> Dye {
  :blue   => Dye { hue: 213.0, saturation: 72.0, lightness: 48.0 }
  :red    => Dye { hue: 3.0, saturation: 70.0, lightness: 43.0 }
  :amber  => Dye { hue: 28.0, saturation: 88.0, lightness: 50.0 }
  :ivory  => Dye { hue: 42.0, saturation: 30.0, lightness: 72.0 }
  :violet => Dye { hue: 276.0, saturation: 42.0, lightness: 50.0 }
  :olive  => Dye { hue: 88.0, saturation: 42.0, lightness: 35.0 }
}

// `strain` is how far the seams have opened, and `pallor` how far the color has gone. Both are from
// 0 to 1.
pub data Look {
  morph: Morph,
  size: F64,
  left_claw: Claw,
  right_claw: Claw,
  strain: F64 = 0.0,
  pallor: F64 = 0.0,
  is_empty: Bool = false,
}

// `gait` goes round by tau for each pair of steps, and `curl` is the bend at each joint of the
// tail. `spread` is 0 with the claws tucked in, 1 at ease, and more in a threat.
pub data Pose { seconds: F64 = 0.0, gait: F64 = 0.0, curl: F64 = 0.0, spread: F64 = 1.0 }

pub fn of_body(morph: Morph, of: Body) -> Look {
  Look {
    morph,
    size: F64(of.size),
    left_claw: of.left_claw,
    right_claw: of.right_claw,
    strain: ramp(F64(of.fullness) / F64(body.full), 0.0, 0.95),
    pallor: if of.is_soft() {
      0.35 + 0.65 * F64(of.soft_ticks) / F64(body.ticks_soft)
    } else {
      0.0
    },
  }
}

pub fn of_shell(morph: Morph, shell: Shell) -> Look {
  Look {
    morph,
    size: F64(shell.size),
    left_claw: shell.left_claw,
    right_claw: shell.right_claw,
    pallor: 0.55,
    is_empty: true,
  }
}

// The armor's color, made lighter or darker by `shade` percent.
pub fn Look.armor(self, shade: F64 = 0.0) -> Text {
  dye = dye_of(@morph)
  saturation = dye.saturation * (if @is_empty { 0.45 } else { 1.0 })
  lightness = mix(dye.lightness, 86.0, @pallor * 0.85) + shade * (1.0 - 0.45 * @pallor)
  hsl(dye.hue, saturation, lightness.clamp(4.0, 97.0), if @is_empty { 0.8 } else { 1.0 })
}

// What shows between the plates. It goes from cream to a hot pink as the shell gets tight.
pub fn Look.flesh(self) -> Text {
  hsl(mix(45.0, -5.0, @strain * @strain), 100.0, mix(88.0, 80.0, @strain))
}
