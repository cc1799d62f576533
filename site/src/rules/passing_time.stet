// One tick of the tank's life.
import ./aquarium { Aquarium, ticks_per_day, ticks_sinking }
import ./event { Event }
import ./floor { Spot }
import ./instinct { Urge }
import ./laws
import ./pecking
import ./steps
import ./tank { Tank }

pub const ticks_per_second = 10

// A fresh shell waits this long for the keeper. If it's then left and nobody eats it, the snails
// do.
pub const ticks_spared = 250
const ticks_until_snails = 200
const ticks_until_stale = 200

// How far a crayfish goes in a tick.
const crawl = 3
const stroll = 5
const dash = 9

const mouth_reach = 28

pub spec fn are_about(events: [Event], tank: Tank) -> Bool {
  every event in events { event.is_about(tank) }
}

spec fn is_same_moment(was: Tank, now: Tank) -> Bool {
  steps.is_same_tank(was, now)
    and (now.ticks, now.supplied) == (was.ticks, was.supplied)
    and now.caves == was.caves
    and steps.shells_wait_for_keeper(was, now)
}

spec fn grew_up(was: Tank, now: Tank, who: Size) -> Bool {
  who < min(was.crayfish.size, now.crayfish.size)
    and not was.crayfish[who].body.is_grown()
    and now.crayfish[who].body.is_grown()
}

// The new events say that a crayfish grew up if and only if it did.
spec fn tells_who_grew_up(earlier: [Event], events: [Event], was: Tank, now: Tank) -> Bool {
  every who: Size {
    events.has(:grew_up(who)) == (earlier.has(:grew_up(who)) or grew_up(was, now, who))
  }
}

pub fn tick(edit aquarium: Aquarium) -> List<Event> {
  claim steps.is_a_tick(old aquarium.tank, aquarium.tank)
  claim are_about(result, aquarium.tank) and pecking.is_fairly_housed(aquarium.tank)
  claim steps.restocks_rightly(old aquarium, aquarium)

  // The day of finishing rests on this.
  claim tells_who_grew_up([], result, old aquarium.tank, aquarium.tank)

  // Nobody comes to the top of the pecking order unannounced.
  claim every who: Size {
    if pecking.is_on_top(aquarium.tank.crayfish, who) {
      pecking.is_on_top(old aquarium.tank.crayfish, who) or result.has(:took_the_top(who))
    }
  }

  var events = List<Event>()
  was_top = pecking.top_of(aquarium.tank.crayfish)

  keep_calendar(edit aquarium, edit events)
  age_shells(edit aquarium.tank, edit events)
  take_turns(edit aquarium, edit events)
  settle_homes(edit aquarium.tank, edit events)
  aquarium.top_up()
  if pecking.top_of(aquarium.tank.crayfish) is some(who) and was_top != who {
    events.push(:took_the_top(who))
  }

  events
}

// A tick as a plain function, for claims to name. To a proof, it gives none if the tick panics.
pub fn a_tick_later(aquarium: Aquarium) -> Aquarium? {
  var later = copy aquarium
  _ = tick(edit later)
  later
}

// The aquarium after this many ticks, with no move in between.
pub spec fn after(aquarium: Aquarium, ticks: Int) -> Aquarium? {
  decreases max(ticks, 0)

  if ticks <= 0 { aquarium } else { a_tick_later(try after(aquarium, ticks - 1)) }
}

// A cuttlebone comes each morning, so no tank can run out of minerals for good.
fn keep_calendar(edit aquarium: Aquarium, edit events: List<Event>) {
  aquarium.tank.count_tick()
  for edit pellet in aquarium.pellets { pellet.age += 1 }
  aquarium.pellets.retain(pellet => pellet.age < ticks_until_stale)
  if aquarium.tank.ticks % ticks_per_day == 0 {
    aquarium.cuttlebones += 1
    events.push(:morning)
  }
}

fn age_shells(edit tank: Tank, edit events: List<Event>) {
  proved require are_about(events, tank)
  claim are_about(events, tank) and is_same_moment(old tank, tank)
  claim tank.crayfish == old tank.crayfish and tank.shells.size == old tank.shells.size
  claim tells_who_grew_up(old events, events, old tank, tank)

  for which in 0..tank.shells.size {
    waited = tank.ticks - tank.shells[which].since
    match tank.shells[which].fate {
      :fresh if waited >= ticks_spared => _ = tank.settle_shell(which, :left)
      :left if waited >= ticks_until_snails => {
        if tank.settle_shell(which, :eaten) { events.push(:shell_eaten(which, none)) }
      }
      else => {}
    }
  }
}

fn take_turns(edit aquarium: Aquarium, edit events: List<Event>) {
  proved require are_about(events, aquarium.tank)
  spec before = old aquarium.tank
  claim are_about(events, aquarium.tank) and is_same_moment(before, aquarium.tank)
  claim steps.new_shells_are_casts(before, aquarium.tank)
  claim tells_who_grew_up(old events, events, before, aquarium.tank)
  claim every who, was in before.crayfish {
    steps.had_its_turn(was, aquarium.tank.crayfish[who], before.caves)
  }

  for who in 0..aquarium.tank.crayfish.size {
    invariant tells_who_grew_up(old events, events, before, aquarium.tank)
    invariant every other, was in before.crayfish {
      now = aquarium.tank.crayfish[other]
      if other < who {
        steps.had_its_turn(was, now, before.caves)
      } else {
        steps.is_left_alone_or_pinched(was, now)
      }
    }

    live_inwardly(edit aquarium.tank, who, edit events)
    follow(edit aquarium, who, instinct.urge_of(aquarium, who), edit events)
  }
}

fn live_inwardly(edit tank: Tank, who: Size, edit events: List<Event>) {
  proved require are_about(events, tank)
  claim are_about(events, tank) and is_same_moment(old tank, tank)
  claim steps.had_its_turn(old tank.crayfish[who], tank.crayfish[who], tank.caves)
  claim tells_who_grew_up(old events, events, old tank, tank)
  claim every other, was in old tank.crayfish { other == who or tank.crayfish[other] == was }
  claim every which in old tank.shells.size..tank.shells.size {
    old tank.crayfish[who].body.soft_ticks == 0
      and laws.is_cast_of(tank.shells[which], who, old tank.crayfish[who].body)
  }

  was_soft = tank.crayfish[who].body.is_soft()
  tank.nourish(who)
  body = tank.crayfish[who].body
  if was_soft and not body.is_soft() {
    events.push(if body.is_grown() { :grew_up(who) } else { :hardened(who) })
  }

  shelter = tank.shelter_of(who)
  was_maimed = body.molts_until_whole() > 0
  if not tank.shed_if_ready(who) { return }
  molted = tank.crayfish[who].body
  events.push(:molted(who, molted.size, shelter))
  if was_maimed { events.push(:regrew(who, molted.molts_until_whole())) }
}

fn follow(edit aquarium: Aquarium, who: Size, urge: Urge, edit events: List<Event>) {
  proved require are_about(events, aquarium.tank)
  proved require if urge is :hunt(victim) {
    victim != who and not aquarium.tank.crayfish[victim].body.is_climbing_out()
  }

  proved require if urge is :eat_shell(which) { aquarium.tank.shells[which].fate == :left }

  spec before = old aquarium.tank
  claim are_about(events, aquarium.tank) and is_same_moment(before, aquarium.tank)
  claim aquarium.tank.shells.size == before.shells.size
  claim tells_who_grew_up(old events, events, before, aquarium.tank)
  claim if urge == :stay { aquarium.tank.crayfish == before.crayfish }
  claim every other, was in before.crayfish {
    now = aquarium.tank.crayfish[other]
    if other == who {
      steps.only_moved_or_ate(was, now)
    } else {
      steps.is_left_alone_or_pinched(was, now)
    }
  }

  edit tank = aquarium.tank
  match urge {
    :stay => {}
    :roam(spot) => _ = approach(edit tank, who, spot, stroll)
    :hide(cave) => go_inside(edit tank, who, cave)
    :eat_pellet(which) => {
      pellet = aquarium.pellets[which]
      is_there = approach(edit tank, who, pellet.spot, dash, reach: mouth_reach)
      if is_there and pellet.age >= ticks_sinking and tank.feed(who) {
        aquarium.pellets.remove(which)
        events.push(:ate(who))
      }
    }
    :eat_shell(which) => {
      is_there = approach(edit tank, who, tank.shells[which].spot, stroll, reach: mouth_reach)
      if is_there and tank.feed(who) and tank.settle_shell(which, :eaten) {
        events.push(:shell_eaten(which, who))
      }
    }
    :hunt(victim) => {
      claw_reach = 50 + 7 * (tank.crayfish[who].body.size + tank.crayfish[victim].body.size)
      is_there = approach(edit tank, who, tank.crayfish[victim].spot, dash, reach: claw_reach)
      if is_there and tank.pinch(victim) { events.push(:pinched(victim, who)) }
    }
  }
}

fn go_inside(edit tank: Tank, who: Size, cave: Size) {
  if tank.crayfish[who].inside == cave { return }
  body = tank.crayfish[who].body
  stride = if body.is_soft() { crawl } else if body.is_restless() { dash } else { stroll }
  if approach(edit tank, who, tank.caves[cave].doorstep(), stride) { _ = tank.enter(who, cave) }
}

// Takes a step out in the open, and returns whether the goal is then within reach.
fn approach(edit tank: Tank, who: Size, goal: Spot, stride: Int, reach: Int = 0) -> Bool {
  here = tank.crayfish[who].spot
  there = if here.distance_to(goal) > reach { here.step_toward(goal, stride) } else { here }
  tank.walk(who, there)
  there.distance_to(goal) <= reach
}

// A crayfish has been evicted if it's left with no home, and someone else has its old one.
fn settle_homes(edit tank: Tank, edit events: List<Event>) {
  proved require are_about(events, tank)
  claim are_about(events, tank) and pecking.is_fairly_housed(tank)
  claim pecking.only_homes_changed(old tank, tank)
  claim tells_who_grew_up(old events, events, old tank, tank)

  old_homes = tank.crayfish.map(one => one.home)
  pecking.choose_homes(edit tank)
  for who, one in tank.crayfish {
    if one.home is not none or not one.body.is_growing() or one.body.is_soft() { continue }
    cave = old_homes[who] else continue
    if tank.crayfish.find_where(other => other.home == cave) is some(by) {
      events.push(:evicted(who, by))
    }
  }
}
