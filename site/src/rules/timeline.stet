// What will happen in the next minute if the keeper does nothing more. It's found by letting the
// minute go by in a copy of the aquarium. Every time here is a number of ticks from now.
import ./aquarium { Aquarium }
import ./body
import ./crayfish { Crayfish }
import ./passing_time { ticks_per_second }

pub const minute = 60 * ticks_per_second

// Nothing gets a soft crayfish out of a cave, so it has one refuge at most in a spell.
pub data Refuge { cave: Size, from: Int }

// A time of being soft. It's `from` 0 if it has begun already, and may last past the minute.
pub data Spell { from: Int, until: Int, refuge: Refuge? = none, claw_lost_at: Int? = none }

// One crayfish's minute. `is_grown` is about the present.
pub data Row { spells: List<Spell> = [], is_grown: Bool }

pub data Timeline { rows: List<Row> }

pub data Loss { who: Size, at: Int }

pub fn of(take aquarium: Aquarium) -> Timeline {
  var rows = aquarium.tank.crayfish.map(first_row)
  var claws = aquarium.tank.crayfish.map(claws_of)
  for at in 1..=minute {
    _ = passing_time.tick(edit aquarium)
    for who, one in aquarium.tank.crayfish {
      rows[who].watch(one, claws[who], at)
      claws[who] = claws_of(one)
    }
  }

  Timeline { rows }
}

fn claws_of(one: Crayfish) -> Int { one.body.left_claw + one.body.right_claw }

fn first_row(one: Crayfish) -> Row {
  Row {
    spells: if one.body.is_soft() { [spell_of(one, 0)] } else { [] },
    is_grown: one.body.is_grown(),
  }
}

fn spell_of(one: Crayfish, at: Int) -> Spell {
  refuge = one.inside.map(cave => Refuge { cave, from: at })
  Spell { from: at, until: at + one.body.soft_ticks, refuge }
}

// Notes what has become of a crayfish in the tick that has just gone by.
fn Row.watch(edit self, one: Crayfish, claws_before: Int, at: Int) {
  if one.body.soft_ticks == body.ticks_soft { return @spells.push(spell_of(one, at)) }
  if @spells.is_empty() { return }
  edit spell = @spells[@spells.size - 1]
  if claws_of(one) < claws_before { spell.claw_lost_at = at }
  if one.body.is_soft() and spell.refuge is none and one.inside is some(cave) {
    spell.refuge = Refuge { cave, from: at }
  }
}

// The cave that it's in as the spell starts, or now if that's later.
pub fn Spell.first_cave(self) -> Size? {
  refuge = try @refuge
  if refuge.from == @from { refuge.cave } else { none }
}

pub fn Row.next_molt(self) -> Int? { @spells.first_where(spell => spell.from > 0)?.from }

pub fn Row.first_claw_lost(self) -> Int? { @spells.filter_map(spell => spell.claw_lost_at).min() }

pub fn Timeline.first_loss(self) -> Loss? { @first_loss_among(_ => true) }

// A tie goes to whoever is earlier in the list.
pub fn Timeline.first_loss_among(self, is_counted: fn(Size) -> Bool) -> Loss? {
  var first: Loss? = none
  for who, row in @rows {
    at = row.first_claw_lost() else continue
    if is_counted(who) and (first is not some(loss) or at < loss.at) { first = Loss { who, at } }
  }

  first
}
