// What will happen in the next minute if the keeper does nothing more. It's found by letting the
// minute go by in a copy of the aquarium. Every time here is a number of ticks from now.
import ./aquarium { Aquarium }
import ./body
import ./crayfish { Crayfish }
import ./passing_time { ticks_per_second }
import ./positions { positions_of }
import ./timeline_laws {
  can_follow, cave_at, goes_on_from, is_in_order, is_up_to_date, shows, tells, tells_of_tick,
}

pub const minute = 60 * ticks_per_second

// Nothing gets a soft crayfish out of a cave, so it has one refuge at most in a spell.
pub data Refuge { cave: Size, from: Int }

// A time of being soft. It's `from` 0 if it has begun already, and may last past the minute.
pub data Spell { from: Int, until: Int, refuge: Refuge? = none, claw_lost_at: Int? = none }

// One crayfish's minute. `is_grown` is about the present.
pub data Row { spells: List<Spell> = [], is_grown: Bool }

pub data Timeline { rows: List<Row> }

pub data Loss { who: Size, at: Int }

pub fn of(take aquarium: Aquarium) -> Timeline {
  spec start = old aquarium
  claim result.rows.size == start.tank.crayfish.size
  claim every who, row in result.rows {
    one = start.tank.crayfish[who]
    shows(row, one, 0) and is_in_order(row, 600) and row.is_grown == one.body.is_grown()
  }

  claim every at in 1..=600 { tells_of_tick(result.rows, start, at) }

  var rows = aquarium.tank.crayfish.map(first_row)
  var claws = aquarium.tank.crayfish.map(claws_of)
  for at in 1..=minute {
    invariant passing_time.after(start, at - 1) == aquarium
    invariant rows.size == aquarium.tank.crayfish.size and claws.size == rows.size
    invariant rows.size == start.tank.crayfish.size
    invariant every who, row in rows {
      (first, one) = (start.tank.crayfish[who], aquarium.tank.crayfish[who])
      is_up_to_date(row, one, at - 1)
        and claws[who] == claws_of(one)
        and shows(row, first, 0)
        and row.is_grown == first.body.is_grown()
    }

    invariant every past in 1..at { tells_of_tick(rows, start, past) }

    spec before = aquarium.tank
    spec drawn = rows
    _ = passing_time.tick(edit aquarium)
    for who, one in aquarium.tank.crayfish {
      invariant rows.size == drawn.size and claws.size == rows.size
      invariant every other, row in rows {
        (was, now) = (before.crayfish[other], aquarium.tank.crayfish[other])
        if other < who {
          goes_on_from(row, drawn[other], at)
            and tells(row, was, now, at)
            and is_up_to_date(row, now, at)
            and claws[other] == claws_of(now)
        } else {
          row == drawn[other] and claws[other] == claws_of(was)
        }
      }

      rows[who].watch(one, claws[who], at)
      claws[who] = claws_of(one)
    }
  }

  Timeline { rows }
}

fn claws_of(one: Crayfish) -> Int { one.body.left_claw + one.body.right_claw }

fn first_row(one: Crayfish) -> Row {
  Row {
    spells: if one.body.is_soft() { [spell_of(one, 0)] } else { [] },
    is_grown: one.body.is_grown(),
  }
}

fn spell_of(one: Crayfish, at: Int) -> Spell {
  refuge = one.inside.map(cave => Refuge { cave, from: at })
  Spell { from: at, until: at + one.body.soft_ticks, refuge }
}

// Notes what has become of a crayfish in the tick that has just gone by.
fn Row.watch(edit self, one: Crayfish, claws_before: Int, at: Int) {
  claim every was: Crayfish {
    if is_up_to_date(old self, was, at - 1)
        and claws_before == claws_of(was)
        and can_follow(was, one) {
      goes_on_from(self, old self, at)
        and tells(self, was, one, at)
        and is_up_to_date(self, one, at)
    }
  }

  if one.body.soft_ticks == body.ticks_soft { return @spells.push(spell_of(one, at)) }
  if @spells.is_empty() { return }
  edit spell = @spells[@spells.size - 1]
  if claws_of(one) < claws_before { spell.claw_lost_at = at }
  if one.body.is_soft() and spell.refuge is none and one.inside is some(cave) {
    spell.refuge = Refuge { cave, from: at }
  }
}

// The cave that it's in as the spell starts, or now if that's later.
pub fn Spell.first_cave(self) -> Size? {
  claim result == cave_at(self, @from)

  refuge = try @refuge
  if refuge.from <= @from { refuge.cave } else { none }
}

pub fn Row.next_molt(self) -> Int? {
  claim (result is none) == every spell in @spells { spell.from <= 0 }
  claim if result is some(at) {
    at > 0
      and (any spell in @spells { spell.from == at })
      and every spell in @spells { spell.from <= 0 or at <= spell.from }
  }

  @spells.map(spell => spell.from).filter(from => from > 0).min()
}

pub spec fn Row.loses_a_claw(self) -> Bool {
  any spell in @spells { spell.claw_lost_at is not none }
}

pub fn Row.first_claw_lost(self) -> Int? {
  claim (result is not none) == @loses_a_claw()
  claim if result is some(first) {
    (any spell in @spells { spell.claw_lost_at == first }) and every spell in @spells {
      if spell.claw_lost_at is some(at) { first <= at }
    }
  }

  @spells.filter_map(spell => spell.claw_lost_at).min()
}

// It's the first claw that any but the `excused` lose, or none if they lose none. A tie goes to
// whoever is earlier in the list.
pub spec fn Timeline.is_first_loss(self, first: Loss?, excused: [Size]) -> Bool {
  (if first is some(loss) {
    not excused.has(loss.who) and @rows.get(loss.who)?.first_claw_lost() == loss.at
  })
    and every who, row in @rows {
      if not excused.has(who) and row.first_claw_lost() is some(at) {
        first is some(loss) and (loss.at, loss.who) <= (at, who)
      }
    }
}

pub fn Timeline.first_loss(self, excused: [Size] = []) -> Loss? {
  claim @is_first_loss(result, excused)

  @losers()
    .filter(who => not excused.has(who))
    .filter_map(who => @rows[who].first_claw_lost().map(at => Loss { who, at }))
    .min_by(loss => (loss.at, loss.who))
}

pub fn Timeline.losers(self) -> List<Size> {
  claim every who: Size {
    result.has(who) == (who < @rows.size and @rows[who].loses_a_claw())
  }

  positions_of(@rows).filter(who => @rows[who].first_claw_lost() is not none)
}
