// What must always be true of a tank. No code calls these. tank.stet claims most of them, but
// `are_spaced_out` is claimed in game.stet, and `eaten_stay_eaten` by way of steps.stet. What's
// claimed of "Add it for me" and of a shortfall rests on `minerals_wanted`.
import ./body { Body }
import ./cave { Cave }
import ./crayfish { Crayfish, Shell }

// Nobody is in a cave whose doorway is too narrow for it.
pub spec fn everyone_fits(crayfish: [Crayfish], caves: [Cave]) -> Bool {
  every one in crayfish {
    if one.inside is some(cave) {
      cave < caves.size and one.body.size <= caves[cave].den.doorway
    }
  }
}

// The caves stand in order from left to right, and no two touch.
pub spec fn are_spaced_out(caves: [Cave]) -> Bool {
  every which in 1..caves.size { caves[which].x - caves[which - 1].x >= 230 }
}

pub spec fn nobody_shares(crayfish: [Crayfish]) -> Bool {
  every i, one in crayfish {
    every j, other in crayfish { i == j or one.inside is none or one.inside != other.inside }
  }
}

pub spec fn homes_of(crayfish: [Crayfish]) -> [Size?] { crayfish.map(one => one.home) }

// A home is a cave that exists, and is nobody else's.
pub spec fn are_separate_caves(homes: [Size?], caves: [Cave]) -> Bool {
  every who, home in homes {
    if home is some(cave) {
      cave < caves.size and every other in 0..homes.size { other == who or homes[other] != home }
    }
  }
}

// A crayfish has left one shell for each size that it has gained.
pub spec fn one_shell_for_each_size(crayfish: [Crayfish], shells: [Shell]) -> Bool {
  (every shell in shells { shell.owner < crayfish.size }) and every who, one in crayfish {
    one.body.size == one.first_size + shells.count(shell => shell.owner == who)
  }
}

// And those shells are of the sizes that it has outgrown, with the smallest first.
pub spec fn shells_grow_in_order(crayfish: [Crayfish], shells: [Shell]) -> Bool {
  every which, shell in shells {
    shell.owner < crayfish.size
      and crayfish[shell.owner].first_size <= shell.size < crayfish[shell.owner].body.size
      and every earlier in shells[..which] {
        earlier.owner != shell.owner or earlier.size < shell.size
      }
  }
}

// The minerals in the water, in the crayfish, and in the shells that are lying on the gravel.
pub spec fn minerals_in_tank(water: Int, crayfish: [Crayfish], shells: [Shell]) -> Int {
  water
    + crayfish.sum(one => one.body.minerals_held())
    + shells.sum(shell => if shell.fate is :fresh | :left { 10 * shell.size } else { 0 })
}

// How many more minerals the crayfish that are storing them want, between them. One that has
// growing left to do stores them from 40% full, and needs 10 for each size of its next shell.
pub spec fn minerals_wanted(crayfish: [Crayfish]) -> Int {
  crayfish.sum(one => wanted_by(one.body))
}

spec fn wanted_by(of: Body) -> Int {
  is_storing = (of.size < 5 or of.left_claw < 3 or of.right_claw < 3) and of.fullness >= 800
  if is_storing { max(10 * (of.size + 1) - of.stored, 0) } else { 0 }
}

pub spec fn on_display(shells: [Shell]) -> Int {
  shells.sum(shell => if shell.fate == :displayed { 10 * shell.size } else { 0 })
}

pub spec fn nobody_grew(was: [Crayfish], now: [Crayfish]) -> Bool {
  now.size == was.size and every who, one in was { body.has_not_grown(one.body, now[who].body) }
}

pub spec fn nobody_lost_two_claws(was: [Crayfish], now: [Crayfish]) -> Bool {
  now.size == was.size
    and every who, one in was { body.lost_one_claw_at_most(one.body, now[who].body) }
}

// A crayfish loses a claw only while it's soft and in the open, and a soft one is never turned out.
pub spec fn caves_protected(was: [Crayfish], now: [Crayfish]) -> Bool {
  now.size == was.size and every who, one in was {
    is_soft = one.body.soft_ticks > 0
    is_unhurt = now[who].body.left_claw >= one.body.left_claw
      and now[who].body.right_claw >= one.body.right_claw
    (is_unhurt or (is_soft and one.inside is none))
      and (if is_soft and one.inside is not none { now[who].inside == one.inside })
  }
}

// A shell that's on display never goes back into the tank.
pub spec fn display_is_kept(was: [Shell], now: [Shell]) -> Bool {
  now.size >= was.size and every which, shell in was {
    if shell.fate == :displayed { now[which] == shell }
  }
}

// Nor does one that has been eaten, so it can't be eaten twice.
pub spec fn eaten_stay_eaten(was: [Shell], now: [Shell]) -> Bool {
  now.size >= was.size and every which, shell in was {
    if shell.fate == :eaten { now[which] == shell }
  }
}

// A shell has its owner's size and claws, as they were just before the molt.
pub spec fn is_cast_of(shell: Shell, owner: Size, was: Body) -> Bool {
  shell.owner == owner
    and shell.size == was.size
    and shell.left_claw == was.left_claw
    and shell.right_claw == was.right_claw
}

// A shed shell keeps its owner, its size, its claws and its date.
pub spec fn casts_are_kept(was: [Shell], now: [Shell]) -> Bool {
  now.size >= was.size and every which, shell in was {
    now[which].owner == shell.owner
      and now[which].size == shell.size
      and now[which].left_claw == shell.left_claw
      and now[which].right_claw == shell.right_claw
      and now[which].shed_at == shell.shed_at
  }
}
