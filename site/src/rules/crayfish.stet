// The crayfish as the keeper knows them, and the shells that they leave behind.
import ./body { Body, Claw, ShellSize }
import ./floor { Spot }

pub type Morph = blue | red | amber | ivory | violet | olive

// `inside` and `home` are positions in the tank's list of caves. A crayfish has a claim on its home
// even while it's out, but is safe only when it's inside.
pub data Crayfish {
  name: Text,
  morph: Morph,
  body: Body,
  first_size: ShellSize,
  spot: Spot,
  inside: Size? = none,
  home: Size? = none,
  busy_ticks: Size = 0,
}

pub fn Crayfish.new(name: Str, morph: Morph, body: Body, spot: Spot) -> Crayfish {
  Crayfish { name, morph, body, first_size: body.size, spot }
}

pub fn Crayfish.is_hiding(self) -> Bool { @inside is not none and @body.is_soft() }
pub fn Crayfish.is_exposed(self) -> Bool { @inside is none and @body.can_lose_claw() }

// A fresh shell is spared for a while, so that the keeper can choose. Then it's left as food.
pub type Fate = fresh | left | eaten | displayed

// A shell is a cast of its owner as it was. `since` is the tick at which it met its present fate.
pub data Shell {
  owner: Size,
  size: ShellSize,
  left_claw: Claw,
  right_claw: Claw,
  spot: Spot,
  fate: Fate = :fresh,
  shed_at: Size,
  since: Size,
}

pub fn Shell.is_lying(self) -> Bool { @fate is :fresh | :left }
pub fn Shell.minerals(self) -> Int { body.shell_minerals(@size) }

// The shell that a molt would leave. It's pushed a little to one side, so that it's clear of any
// doorway, and to each side in turn, so that it's clear of the last one.
pub fn Crayfish.cast_shell(self, owner: Size, now: Size) -> Shell {
  aside = if (@body.size + owner) % 2 == 0 { 105 } else { -105 }
  spot = floor.nearest_spot(@spot.x + aside, @spot.y + 55)
  Shell {
    owner,
    size: @body.size,
    left_claw: @body.left_claw,
    right_claw: @body.right_claw,
    spot,
    shed_at: now,
    since: now,
  }
}
