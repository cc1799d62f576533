// What will happen in the next minute if the keeper does nothing more. It's found by letting the
// minute go by in a copy of the aquarium. Every time here is a number of ticks from now.
import ./aquarium { Aquarium }
import ./body
import ./crayfish { Crayfish }
import ./passing_time { ticks_per_second }
import ./steps

pub const minute = 60 * ticks_per_second

// Nothing gets a soft crayfish out of a cave, so it has one refuge at most in a spell.
pub data Refuge { cave: Size, from: Int }

// A time of being soft. It's `from` 0 if it has begun already, and may last past the minute.
pub data Spell { from: Int, until: Int, refuge: Refuge? = none, claw_lost_at: Int? = none }

// One crayfish's minute. `is_grown` is about the present.
pub data Row { spells: List<Spell> = [], is_grown: Bool }

pub data Timeline { rows: List<Row> }

pub data Loss { who: Size, at: Int }

// The row has the crayfish soft at this tick if and only if it is, in the place where it is, and
// until it really hardens.
spec fn Row.shows(self, one: Crayfish, at: Int) -> Bool {
  (one.body.soft_ticks > 0) == (any spell in @spells { spell.from <= at < spell.until })
    and every spell in @spells {
      if spell.from <= at < spell.until {
        spell.until == at + one.body.soft_ticks and spell.cave_at(at) == one.inside
      }
    }
}

spec fn Spell.cave_at(self, at: Int) -> Size? {
  if @refuge is some(refuge) and refuge.from <= at { refuge.cave } else { none }
}

// The row has a molt at this tick if and only if there is one, and likewise a lost claw.
spec fn Row.tells(self, was: Crayfish, now: Crayfish, at: Int) -> Bool {
  @shows(now, at)
    and (now.body.size != was.body.size) == (any spell in @spells { spell.from == at })
    and (now.body.left_claw < was.body.left_claw or now.body.right_claw < was.body.right_claw)
      == (any spell in @spells { spell.claw_lost_at == at })
}

// The spells are in order, each lost claw is in its own spell, and nothing starts after `last`.
spec fn Row.is_in_order(self, last: Int) -> Bool {
  every i, spell in @spells {
    0 <= spell.from <= last
      and spell.from < spell.until
      and (every earlier in 0..i { @spells[earlier].until <= spell.from })
      and (if spell.refuge is some(it) { spell.from <= it.from <= last and it.from < spell.until })
      and (if spell.claw_lost_at is some(at) { spell.from < at <= last and at <= spell.until })
  }
}

spec fn tells_of_tick(rows: [Row], start: Aquarium, at: Int) -> Bool {
  was = passing_time.after(start, at - 1) else return false
  now = passing_time.after(start, at) else return false
  was.tank.crayfish.size == rows.size
    and now.tank.crayfish.size == rows.size
    and every who, row in rows {
      row.tells(was.tank.crayfish[who], now.tank.crayfish[who], at)
    }
}

pub fn of(take aquarium: Aquarium) -> Timeline {
  spec start = old aquarium
  claim result.rows.size == start.tank.crayfish.size
  claim every who, row in result.rows {
    one = start.tank.crayfish[who]
    row.shows(one, 0) and row.is_in_order(600) and row.is_grown == one.body.is_grown()
  }

  claim every at in 1..=600 { tells_of_tick(result.rows, start, at) }

  var rows = aquarium.tank.crayfish.map(first_row)
  var claws = aquarium.tank.crayfish.map(claws_of)
  for at in 1..=minute {
    invariant passing_time.after(start, at - 1) == aquarium
    invariant rows.size == aquarium.tank.crayfish.size and claws.size == rows.size
    invariant rows.size == start.tank.crayfish.size
    invariant every who, row in rows {
      (first, one) = (start.tank.crayfish[who], aquarium.tank.crayfish[who])
      row.is_up_to_date(one, at - 1)
        and claws[who] == claws_of(one)
        and row.shows(first, 0)
        and row.is_grown == first.body.is_grown()
    }

    invariant every past in 1..at { tells_of_tick(rows, start, past) }

    spec before = aquarium.tank
    spec drawn = rows
    _ = passing_time.tick(edit aquarium)
    for who, one in aquarium.tank.crayfish {
      invariant rows.size == drawn.size and claws.size == rows.size
      invariant every other, row in rows {
        (was, now) = (before.crayfish[other], aquarium.tank.crayfish[other])
        if other < who {
          row.goes_on_from(drawn[other], at)
            and row.tells(was, now, at)
            and row.is_up_to_date(now, at)
            and claws[other] == claws_of(now)
        } else {
          row == drawn[other] and claws[other] == claws_of(was)
        }
      }

      rows[who].watch(one, claws[who], at)
      claws[who] = claws_of(one)
    }
  }

  Timeline { rows }
}

fn claws_of(one: Crayfish) -> Int { one.body.left_claw + one.body.right_claw }

fn first_row(one: Crayfish) -> Row {
  Row {
    spells: if one.body.is_soft() { [spell_of(one, 0)] } else { [] },
    is_grown: one.body.is_grown(),
  }
}

fn spell_of(one: Crayfish, at: Int) -> Spell {
  refuge = one.inside.map(cave => Refuge { cave, from: at })
  Spell { from: at, until: at + one.body.soft_ticks, refuge }
}

spec fn can_follow(was: Crayfish, now: Crayfish) -> Bool {
  if now.body.size == was.body.size { return steps.kept_its_shell(was, now) }
  was.body.soft_ticks == 0 and body.has_molted(was.body, now.body) and now.body.soft_ticks == 200
}

spec fn Row.is_up_to_date(self, one: Crayfish, at: Int) -> Bool {
  at >= 0 and @is_in_order(at) and @shows(one, at) and every spell in @spells {
    if at < spell.until and spell.claw_lost_at is not none {
      one.body.left_claw == 0 or one.body.right_claw == 0
    }
  }
}

// Nothing that the row said of an earlier tick has changed.
spec fn Row.goes_on_from(self, earlier: Row, at: Int) -> Bool {
  @is_grown == earlier.is_grown
    and @spells.size >= earlier.spells.size
    and every i, spell in @spells {
      if earlier.spells.get(i) is some(was) {
        (spell.from, spell.until) == (was.from, was.until)
          and (spell.refuge == was.refuge or (was.refuge is none and spell.refuge?.from == at))
          and (spell.claw_lost_at == was.claw_lost_at
            or (was.claw_lost_at is none and spell.claw_lost_at == at))
      } else {
        spell.from == at and spell.claw_lost_at is none
      }
    }
}

// Notes what has become of a crayfish in the tick that has just gone by.
fn Row.watch(edit self, one: Crayfish, claws_before: Int, at: Int) {
  claim every was: Crayfish {
    if (old self).is_up_to_date(was, at - 1)
        and claws_before == claws_of(was)
        and can_follow(was, one) {
      @goes_on_from(old self, at) and @tells(was, one, at) and @is_up_to_date(one, at)
    }
  }

  if one.body.soft_ticks == body.ticks_soft { return @spells.push(spell_of(one, at)) }
  if @spells.is_empty() { return }
  edit spell = @spells[@spells.size - 1]
  if claws_of(one) < claws_before { spell.claw_lost_at = at }
  if one.body.is_soft() and spell.refuge is none and one.inside is some(cave) {
    spell.refuge = Refuge { cave, from: at }
  }
}

// The cave that it's in as the spell starts, or now if that's later.
pub fn Spell.first_cave(self) -> Size? {
  claim result == @cave_at(@from)

  refuge = try @refuge
  if refuge.from <= @from { refuge.cave } else { none }
}

pub fn Row.next_molt(self) -> Int? {
  claim (result is none) == every spell in @spells { spell.from <= 0 }
  claim if result is some(at) {
    at > 0
      and (any spell in @spells { spell.from == at })
      and every spell in @spells { spell.from <= 0 or at <= spell.from }
  }

  @spells.map(spell => spell.from).filter(from => from > 0).min()
}

pub spec fn Row.loses_a_claw(self) -> Bool {
  any spell in @spells { spell.claw_lost_at is not none }
}

pub fn Row.first_claw_lost(self) -> Int? {
  claim (result is not none) == @loses_a_claw()
  claim if result is some(first) {
    (any spell in @spells { spell.claw_lost_at == first }) and every spell in @spells {
      if spell.claw_lost_at is some(at) { first <= at }
    }
  }

  @spells.filter_map(spell => spell.claw_lost_at).min()
}

// It's the first claw that any but the `excused` lose, or none if they lose none. A tie goes to
// whoever is earlier in the list.
pub spec fn Timeline.is_first_loss(self, first: Loss?, excused: [Size]) -> Bool {
  (if first is some(loss) {
    not excused.has(loss.who) and @rows.get(loss.who)?.first_claw_lost() == loss.at
  })
    and every who, row in @rows {
      if not excused.has(who) and row.first_claw_lost() is some(at) {
        first is some(loss) and (loss.at, loss.who) <= (at, who)
      }
    }
}

pub fn Timeline.first_loss(self, excused: [Size] = []) -> Loss? {
  claim @is_first_loss(result, excused)

  @losers()
    .filter(who => not excused.has(who))
    .filter_map(who => @rows[who].first_claw_lost().map(at => Loss { who, at }))
    .min_by(loss => (loss.at, loss.who))
}

pub fn Timeline.losers(self) -> List<Size> {
  claim every who: Size {
    result.has(who) == (who < @rows.size and @rows[who].loses_a_claw())
  }

  List<Size>
    .filled_by(@rows.size, who => who)
    .filter(who => @rows[who].first_claw_lost() is not none)
}
