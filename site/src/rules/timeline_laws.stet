// What it is for a timeline to be true. timeline.stet claims these, and no code calls them.
import ./aquarium { Aquarium }
import ./body
import ./crayfish { Crayfish }
import ./passing_time
import ./steps
import ./timeline { Row, Spell }

// The row has the crayfish soft at this tick if and only if it is, in the place where it is, and
// until it really hardens.
pub spec fn shows(row: Row, one: Crayfish, at: Int) -> Bool {
  (one.body.soft_ticks > 0) == (any spell in row.spells { spell.from <= at < spell.until })
    and every spell in row.spells {
      if spell.from <= at < spell.until {
        spell.until == at + one.body.soft_ticks and cave_at(spell, at) == one.inside
      }
    }
}

pub spec fn cave_at(spell: Spell, at: Int) -> Size? {
  if spell.refuge is some(refuge) and refuge.from <= at { refuge.cave } else { none }
}

// The row has a molt at this tick if and only if there is one, and likewise a lost claw.
pub spec fn tells(row: Row, was: Crayfish, now: Crayfish, at: Int) -> Bool {
  shows(row, now, at)
    and (now.body.size != was.body.size) == (any spell in row.spells { spell.from == at })
    and (now.body.left_claw < was.body.left_claw or now.body.right_claw < was.body.right_claw)
      == (any spell in row.spells { spell.claw_lost_at == at })
}

// The spells are in order, each lost claw is in its own spell, and nothing starts after `last`.
pub spec fn is_in_order(row: Row, last: Int) -> Bool {
  every i, spell in row.spells {
    0 <= spell.from <= last
      and spell.from < spell.until
      and (every earlier in 0..i { row.spells[earlier].until <= spell.from })
      and (if spell.refuge is some(it) { spell.from <= it.from <= last and it.from < spell.until })
      and (if spell.claw_lost_at is some(at) { spell.from < at <= last and at <= spell.until })
  }
}

pub spec fn tells_of_tick(rows: [Row], start: Aquarium, at: Int) -> Bool {
  was = passing_time.after(start, at - 1) else return false
  now = passing_time.after(start, at) else return false
  was.tank.crayfish.size == rows.size
    and now.tank.crayfish.size == rows.size
    and every who, row in rows {
      tells(row, was.tank.crayfish[who], now.tank.crayfish[who], at)
    }
}

// The rest is what the proof needs to know between one tick and the next.

pub spec fn can_follow(was: Crayfish, now: Crayfish) -> Bool {
  if now.body.size == was.body.size { return steps.kept_its_shell(was, now) }
  was.body.soft_ticks == 0 and body.has_molted(was.body, now.body) and now.body.soft_ticks == 200
}

pub spec fn is_up_to_date(row: Row, one: Crayfish, at: Int) -> Bool {
  at >= 0 and is_in_order(row, at) and shows(row, one, at) and every spell in row.spells {
    if at < spell.until and spell.claw_lost_at is not none {
      one.body.left_claw == 0 or one.body.right_claw == 0
    }
  }
}

// Nothing that the row said of an earlier tick has changed.
pub spec fn goes_on_from(row: Row, earlier: Row, at: Int) -> Bool {
  row.is_grown == earlier.is_grown
    and row.spells.size >= earlier.spells.size
    and every i, spell in row.spells {
      if earlier.spells.get(i) is some(was) {
        (spell.from, spell.until) == (was.from, was.until)
          and (spell.refuge == was.refuge or (was.refuge is none and spell.refuge?.from == at))
          and (spell.claw_lost_at == was.claw_lost_at
            or (was.claw_lost_at is none and spell.claw_lost_at == at))
      } else {
        spell.from == at and spell.claw_lost_at is none
      }
    }
}
