// The change of doorways that the keeper would do best to make, for a crayfish that lacks room to
// molt. It's found by trying each change on a copy of the tank, and letting the crayfish choose.
import ./cave { Cave, Den }
import ./one_outcome { has_same_crayfish }
import ./outlook { has_room, outlook_of }
import ./pecking
import ./positions { positions_of }
import ./tank { Tank }

// `dens` has a den for every cave, changed or not. `had_room` is who had room to molt when the
// change was picked, and the `losers` are those of them who would end up without it.
pub data Remedy { who: Size, dens: List<Den>, had_room: List<Size>, losers: List<Size> }

// The change gives this crayfish room to molt, and takes room from nobody who is as full or fuller.
spec fn gains_fairly(tank: Tank, had_room: [Size], who: Size, dens: [Den]) -> Bool {
  dens.size == tank.caves.size and has_gained_fairly(refitted(tank, dens), had_room, who)
}

spec fn has_gained_fairly(tank: Tank, had_room: [Size], who: Size) -> Bool {
  has_room(tank, who) and not had_room.has(who) and every other in had_room {
    other < tank.crayfish.size and (if is_as_full(tank, other, who) { has_room(tank, other) })
  }
}

spec fn has_dens(tank: Tank, dens: [Den]) -> Bool {
  dens.size == tank.caves.size and every which, den in dens { tank.caves[which].den == den }
}

spec fn is_as_full(tank: Tank, one: Size, other: Size) -> Bool {
  require one < tank.crayfish.size and other < tank.crayfish.size

  (a, b) = (tank.crayfish[one].body, tank.crayfish[other].body)
  a.fullness + a.belly >= b.fullness + b.belly
}

// These are dens for the first `count` caves, and the locked ones are as they were.
spec fn spares_locked(tank: Tank, dens: [Den], count: Size) -> Bool {
  dens.size == count and every which in 0..count {
    is_someone_soft_inside =
      tank.crayfish.any(one => one.inside == which and one.body.soft_ticks > 0)
    if is_someone_soft_inside { dens[which] == tank.caves[which].den }
  }
}

spec fn helps(tank: Tank, had_room: [Size], who: Size, dens: [Den]) -> Bool {
  spares_locked(tank, dens, tank.caves.size) and gains_fairly(tank, had_room, who, dens)
}

pub spec fn Remedy.would_help(self, tank: Tank) -> Bool { helps(tank, @had_room, @who, @dens) }

// This is about the tank itself, and not a trial copy.
pub spec fn Remedy.has_helped(self, tank: Tank) -> Bool { has_gained_fairly(tank, @had_room, @who) }

// No body has changed, and nor has a cave with someone soft inside. Other doorways may have.
pub spec fn differs_by_presses(was: Tank, now: Tank) -> Bool {
  has_same_crayfish(was, now) and now.caves.size == was.caves.size and every one in was.crayfish {
    if one.body.soft_ticks > 0 and one.inside is some(cave) {
      now.caves[cave].den == was.caves[cave].den
    }
  }
}

// However the doorways came to be set, the same crayfish have room as in the trial copy.
pub proof fn trial_is_true(tank: Tank, dens: [Den], real: Tank) {
  require differs_by_presses(tank, real) and has_dens(real, dens) and pecking.is_fairly_housed(real)
  claim every who: Size { has_room(real, who) == has_room(refitted(tank, dens), who) }

  one_outcome.same_dens_give_same_doorways(refitted(tank, dens), real)
}

// So a change that would help goes on being one, whatever is pressed.
pub proof fn helps_after_presses(change: Remedy, was: Tank, now: Tank) {
  require change.would_help(was) and differs_by_presses(was, now)
  claim change.would_help(now)

  prove spares_locked(now, change.dens, now.caves.size)

  trial_is_true(was, change.dens, refitted(now, change.dens))
}

// And once its doorways are all set, it has helped.
pub proof fn helps_when_done(change: Remedy, tank: Tank) {
  require change.would_help(tank) and change.is_done(tank) and pecking.is_fairly_housed(tank)
  claim change.has_helped(tank)

  trial_is_true(tank, change.dens, tank)
}

// Those who had room, and would have none with these dens.
spec fn losers_by(tank: Tank, had_room: [Size], dens: [Den]) -> [Size] {
  require dens.size == tank.caves.size

  had_room.filter(who => not has_room(refitted(tank, dens), who))
}

// The change would help, and says truly who has room now, and who would lose it.
spec fn is_on_offer(tank: Tank, it: Remedy) -> Bool {
  it.had_room == those_with_room(tank)
    and it.would_help(tank)
    and it.losers == losers_by(tank, it.had_room, it.dens)
}

// Whoever is nearest its molt comes first, then the fewest losers, and then the fewest presses.
spec fn is_as_good(tank: Tank, one: Remedy, other: Remedy) -> Bool {
  require one.would_help(tank) and other.would_help(tank)

  (outlook.ticks_until_molt(tank, one.who), one.losers.size, presses(tank, one.dens))
    <= (outlook.ticks_until_molt(tank, other.who), other.losers.size, presses(tank, other.dens))
}

pub fn best_remedy(tank: Tank) -> Remedy? {
  claim if result is some(best) {
    is_on_offer(tank, best) and every other: Remedy {
      if is_on_offer(tank, other) { is_as_good(tank, best, other) }
    }
  }

  claim if result is none {
    every who: Size {
      every dens: List<Den> { not helps(tank, those_with_room(tank), who, dens) }
    }
  }

  offers = all_remedies(tank)
  offers.min_by(
    it => (outlook.ticks_until_molt(tank, it.who), it.losers.size, presses(tank, it.dens))
  )
}

fn all_remedies(tank: Tank) -> List<Remedy> {
  claim every it in result { is_on_offer(tank, it) }
  claim every who: Size {
    every dens: List<Den> {
      if helps(tank, those_with_room(tank), who, dens) {
        result.any(it => it.who == who and it.dens == dens)
      }
    }
  }

  had_room = those_with_room(tank)
  layouts(tank, tank.caves.size).flat_map(dens => remedies_by(tank, had_room, dens))
}

// The same change in the tank as it is now, or none if it would no longer help.
pub fn Remedy.judged_again(self, tank: Tank) -> Remedy? {
  require @dens.size == tank.caves.size and @had_room.all(who => who < tank.crayfish.size)
  claim (result is not none) == helps(tank, @had_room, @who, @dens)
  claim if result is some(it) { identical(it, Remedy { ..self, losers: it.losers }) }
  claim if result is some(it) { it.losers == losers_by(tank, @had_room, @dens) }

  for which, den in @dens {
    if den != tank.caves[which].den and tank.is_locked(which) { return none }
  }

  remedies_by(tank, @had_room, @dens).first_where(it => it.who == @who)
}

pub fn Remedy.is_done(self, tank: Tank) -> Bool {
  claim result == has_dens(tank, @dens)

  tank.caves.map(cave => cave.den) == @dens
}

// The caves whose doorways aren't yet as it asks.
pub fn Remedy.still_to_change(self, tank: Tank) -> List<Size> {
  positions_of(@dens).filter(which => @dens[which] != tank.caves[which].den)
}

// Halfway through a change, some of its losers may have lost their room already.
pub fn Remedy.still_to_lose(self, tank: Tank) -> List<Size> {
  @losers.filter(who => outlook_of(tank, who) is :safe(_))
}

// A remedy for each crayfish that these dens would help.
fn remedies_by(tank: Tank, had_room: [Size], dens: [Den]) -> List<Remedy> {
  require dens.size == tank.caves.size and had_room.all(who => who < tank.crayfish.size)
  claim every it in result {
    it.dens == dens and it.had_room == had_room and gains_fairly(tank, had_room, it.who, dens)
  }

  claim every it in result { it.losers == losers_by(tank, had_room, dens) }
  claim every who: Size {
    if gains_fairly(tank, had_room, who, dens) { result.any(it => it.who == who) }
  }

  have_room = those_with_room(refitted(tank, dens))
  losers = had_room.filter(who => not have_room.has(who))
  have_room
    .filter(who => not had_room.has(who) and losers.all(loser => is_fuller(tank, who, loser)))
    .map(who => Remedy { who, dens, had_room, losers })
}

// Every choice of dens for the first `count` caves that leaves the locked ones as they are.
fn layouts(tank: Tank, count: Size) -> List<List<Den>> {
  require count <= tank.caves.size
  claim every dens in result { spares_locked(tank, dens, count) }
  claim every dens: List<Den> {
    if spares_locked(tank, dens, count) { result.has(dens) }
  }

  if count == 0 { return [[]] }
  last = count - 1
  choices = Den.all.filter(den => den == tank.caves[last].den or not tank.is_locked(last))
  starts = layouts(tank, last)

  // Any such choice is a shorter one with one more den.
  prove every dens: List<Den> {
    if spares_locked(tank, dens, count) {
      starts.has(dens[..last]) and choices.has(dens[last]) and dens == dens[..last] + [dens[last]]
    }
  }

  starts.flat_map(start => choices.map(den => start + [den]))
}

// The tank as it would be with these dens, once everyone had chosen a home again.
fn refitted(take tank: Tank, dens: [Den]) -> Tank {
  require dens.size == tank.caves.size
  spec before = old tank
  claim pecking.is_fairly_housed(result) and has_same_crayfish(before, result)
  claim if spares_locked(before, dens, dens.size) { has_dens(result, dens) }
  claim never panics
  claim terminates

  for which, den in dens {
    invariant has_same_crayfish(before, tank) and tank.caves.size == dens.size
    invariant every i, cave in tank.caves {
      cave.den
        == (if i < which and not before.is_locked(i) { dens[i] } else { before.caves[i].den })
    }

    _ = tank.replace_cave(which, Cave { ..tank.caves[which], den })
  }

  pecking.choose_homes(edit tank)
  tank
}

fn those_with_room(tank: Tank) -> List<Size> {
  claim every who: Size { result.has(who) == has_room(tank, who) }
  claim never panics

  positions_of(tank.crayfish).filter(who => outlook_of(tank, who) is :safe(_))
}

fn is_fuller(tank: Tank, one: Size, other: Size) -> Bool {
  tank.crayfish[one].body.fullness_with_meals() > tank.crayfish[other].body.fullness_with_meals()
}

fn presses(tank: Tank, dens: [Den]) -> Int {
  require dens.size == tank.caves.size
  claim never panics

  List
    .filled_by(dens.size, which => (dens[which].doorway - tank.caves[which].den.doorway).abs())
    .sum()
}
