// One try at a chapter: its aquarium, its diary and its stars. Other files can only read it, so it
// changes only by a tick or by one of the keeper's moves.
import json { Json }
import ./aquarium { Aquarium, day_at }
import ./cave { Den }
import ./chapter { Chapter }
import ./crayfish { Fate }
import ./event { Event }
import ./floor { Spot }
import ./laws
import ./one_outcome
import ./passing_time
import ./pecking
import ./remedy
import ./steps
import ./tank { Tank }

pub type Star = unhurt | punctual | collector

pub data DiaryEntry { day: Int, event: Event }

pub type Move =
  | feed(who: Size)
  | drop_pellet(Spot)
  | add_cuttlebone
  | set_topping_up(Bool)
  | swap_cave(which: Size, den: Den)
  | slide_cave(which: Size, x: Int)
  | display_shell(which: Size)
  | leave_shell(which: Size)

pub type Game {
  pub readonly chapter: Chapter,
  pub readonly aquarium: Aquarium,
  pub readonly diary: List<DiaryEntry> = [],
  pub readonly finished_on: Int? = none,
}
  // The page has names and keys for no more than these, and the advice tries every set of doorways.
  claim @aquarium.tank.crayfish.size <= 5 and @aquarium.tank.caves.size <= 3
  claim laws.are_spaced_out(@aquarium.tank.caves)
  claim every entry in @diary { entry.event.is_about(@aquarium.tank) }
  // Whenever the page can see it, everyone has the home that the pecking order gives.
  // allow(slow-guard): a tank has five crayfish and three caves at most.
  claim pecking.is_fairly_housed(@aquarium.tank)
  // With "Add it for me" on, the tank is never short while there's a cuttlebone in stock.
  claim not steps.is_left_short(@aquarium)
  // The stars rest on these: the diary only grows, and the day of finishing never changes.
  claim every method {
    @diary.size >= old @diary.size and @diary[..old @diary.size] == old @diary
  }
  claim every method {
    if old @finished_on is some(day) { @finished_on == day }
  }

pub Game is Json

pub fn Game.new(chapter: Chapter) -> Game { Game { chapter, aquarium: chapter.aquarium() } }

// The crayfish carry on once they're all grown, but the calendar stops on the day that the last one
// grew up. If none ever did, they were grown from the start.
pub fn Game.day(self) -> Int {
  claim if @finished_on is some(day) { result == day }

  if not @has_calendar_stopped() { return day_at(@aquarium.tank.ticks) }
  @finished_on else @last_grew_up_on() else 1
}

fn Game.last_grew_up_on(self) -> Int? {
  @diary.last_where(entry => entry.event is :grew_up(_))?.day
}

fn Game.has_calendar_stopped(self) -> Bool { @finished_on is not none or @is_all_grown() }
fn Game.is_all_grown(self) -> Bool { @aquarium.tank.crayfish.all(one => one.body.is_grown()) }

// An earlier version's calendar ran on while it waited for the last shell, so a diary that it saved
// then can have later dates.
pub fn Game.date_of(self, entry: DiaryEntry) -> Int { min(entry.day, @day()) }

pub fn Game.claws_lost(self) -> Int { @diary.count(entry => entry.event is :pinched(_, _)) }

pub fn Game.shells_displayed(self) -> Int {
  @aquarium.tank.shells.count(shell => shell.fate == :displayed)
}

pub fn Game.adults(self) -> Int { @aquarium.tank.crayfish.count(one => one.body.is_grown()) }

// Whether the star would be won if the game ended now.
pub fn Game.meets(self, star: Star) -> Bool {
  match star {
    :unhurt => @claws_lost() == 0
    :punctual => @day() <= @chapter.days
    :collector => @shells_displayed() >= @chapter.shells
  }
}

pub fn Game.stars(self) -> List<Star> {
  if @finished_on is none { [] } else { Star.all.filter(star => @meets(star)) }
}

spec fn is_everyone_grown(tank: Tank) -> Bool {
  every one in tank.crayfish { not one.body.is_growing() and one.body.soft_ticks == 0 }
}

// The calendar follows the clock up to the tick that leaves everyone grown and hard, and no later
// step moves it, whatever becomes of the shells. The diary goes by it.
pub spec fn keeps_the_calendar(was: Game, now: Game) -> Bool {
  has_stopped = was.finished_on is not none or is_everyone_grown(was.aquarium.tank)
  today = if has_stopped { was.day() } else { now.aquarium.tank.ticks / 300 + 1 }
  now.day() == today and every i in was.diary.size..now.diary.size { now.diary[i].day == today }
}

// The game ends at the first tick that finds everyone grown and hard, and no shell lying about.
pub spec fn ends_when_due(was: Game, now: Game) -> Bool {
  tank = now.aquarium.tank
  is_over = is_everyone_grown(tank)
    and every shell in tank.shells { shell.fate is :eaten | :displayed }

  if was.finished_on is none and is_over {
    now.finished_on == now.day()
  } else {
    now.finished_on == was.finished_on
  }
}

pub fn Game.tick(edit self) -> List<Event> {
  claim steps.is_a_tick(old @aquarium.tank, @aquarium.tank) and ends_when_due(old self, self)
  claim keeps_the_calendar(old self, self) and steps.restocks_rightly(old @aquarium, @aquarium)
  claim passing_time.a_tick_later(old @aquarium) == @aquarium

  today = if @has_calendar_stopped() { @day() } else { day_at(@aquarium.tank.ticks + 1) }
  events = passing_time.tick(edit @aquarium)
  for i, event in events {
    invariant @last_grew_up_on()
      == if events[..i].any(it => it is :grew_up(_)) { some(today) } else { old @last_grew_up_on() }
    invariant every at in old @diary.size..@diary.size { @diary[at].day == today }

    @note(event, today)
  }

  if @finished_on is none and @is_all_done() { @finished_on = @day() }
  events
}

// A move is refused only for these reasons, and otherwise does what it says.
pub spec fn is_answered_rightly(was: Aquarium, move: Move, is_made: Bool, now: Aquarium) -> Bool {
  (before, after) = (was.tank, now.tank)
  match move {
    :feed(who) => who < min(before.crayfish.size, after.crayfish.size) and {
      body = before.crayfish[who].body
      is_made == (body.soft_ticks == 0 and not body.is_restless() and body.belly <= 400)
        and (if is_made { after.crayfish[who].body.belly == body.belly + 400 })
    }
    :drop_pellet(spot) => is_made == (was.pellets.size < 6)
      and (if is_made {
        now.pellets.size == was.pellets.size + 1 and now.pellets.last()?.spot == spot
      })
    :add_cuttlebone => is_made == (was.cuttlebones > 0)
      and (if is_made {
        (now.cuttlebones, after.water) == (was.cuttlebones - 1, before.water + 30)
      })
    :set_topping_up(is_on) => is_made
      and now.is_topping_up == is_on
      and steps.tops_up_rightly(was, 0, now)
      and after.water == before.water + 30 * (was.cuttlebones - now.cuttlebones)
    :swap_cave(which, den) =>
      is_made == not before.is_locked(which) and (if is_made { after.caves.get(which)?.den == den })
    :slide_cave(which, x) => slides(before, which, x, is_made, after)
    :display_shell(which) => settles(before, which, :displayed, is_made, after)
    :leave_shell(which) => settles(before, which, :left, is_made, after)
  }
}

// Unless it's locked, the cave ends up as near to `x` as there's space for it.
spec fn slides(was: Tank, which: Size, x: Int, is_made: Bool, now: Tank) -> Bool {
  if which >= min(was.caves.size, now.caves.size) { return false }
  if was.is_locked(which) { return not is_made }
  place = now.caves[which].x
  is_made == (place != was.caves[which].x) and every other: Int {
    if has_space_at(was, which, other) { (place - x).abs() <= (other - x).abs() }
  }
}

spec fn has_space_at(tank: Tank, which: Size, x: Int) -> Bool {
  125 <= x <= 1075 and every other, cave in tank.caves {
    (if other < which { x - cave.x >= 230 }) and (if other > which { cave.x - x >= 230 })
  }
}

// Keeping a shell or leaving it changes neither the water nor any crayfish.
spec fn settles(was: Tank, which: Size, fate: Fate, is_made: Bool, now: Tank) -> Bool {
  is_made == (was.shells.get(which)?.fate is some(:fresh | :left))
    and (if is_made { now.shells.get(which)?.fate == fate })
    and now.water == was.water
    and now.crayfish == was.crayfish
}

// A move does nothing besides. So a kept shell is paid for in neither minerals nor cuttlebone.
pub spec fn leaves_the_rest(was: Aquarium, move: Move, now: Aquarium) -> Bool {
  (before, after) = (was.tank, now.tank)
  may_add = move is :add_cuttlebone | :set_topping_up(true)
  (may_add or (now.cuttlebones, after.water) == (was.cuttlebones, before.water))
    and (move is :set_topping_up(_) or now.is_topping_up == was.is_topping_up)
    and (move is :drop_pellet(_) or now.pellets == was.pellets)
    and (every who, one in before.crayfish {
      move == :feed(who) or after.crayfish.get(who)?.body == one.body
    })
    and (every which, shell in before.shells {
      is_named = move == :display_shell(which) or move == :leave_shell(which)
      is_named or after.shells.get(which) == shell
    })
    and every which, cave in before.caves {
      is_named = move is :swap_cave(named, _) | :slide_cave(named, _) and named == which
      is_named or after.caves.get(which) == cave
    }
}

// Returns false if the move can't be made.
pub fn Game.make(edit self, move: Move) -> Bool {
  claim is_answered_rightly(old @aquarium, move, result, @aquarium)
  claim leaves_the_rest(old @aquarium, move, @aquarium)
  claim if not result { identical(self, old self) }
  claim if move is :feed(who) {
    (old @aquarium).with_meal(who) == if result { some(@aquarium) } else { none }
  }

  claim if move is not :feed(_) {
    remedy.differs_by_presses(old @aquarium.tank, @aquarium.tank)
  }

  claim if move is not :swap_cave(_, _) {
    one_outcome.has_same_dens(old @aquarium.tank, @aquarium.tank)
  }

  claim steps.is_a_move(old @aquarium.tank, @aquarium.tank) and keeps_the_calendar(old self, self)
  claim @aquarium.tank.supplied
    == old @aquarium.tank.supplied + 30 * (old @aquarium.cuttlebones - @aquarium.cuttlebones)

  match move {
    :feed(who) => @aquarium.tank.feed(who)
    :drop_pellet(spot) => @aquarium.drop_pellet(spot)
    :add_cuttlebone => @aquarium.add_cuttlebone()
    :set_topping_up(is_on) => @aquarium.set_topping_up(is_on)
    :swap_cave(which, den) => @aquarium.swap_cave(which, den)
    :slide_cave(which, x) => @aquarium.slide_cave(which, x)
    :display_shell(which) => @display_shell(which)
    :leave_shell(which) => @aquarium.tank.settle_shell(which, :left)
  }
}

fn Game.display_shell(edit self, which: Size) -> Bool {
  if not @aquarium.tank.settle_shell(which, :displayed) { return false }
  @note(:shell_displayed(which), @day())
  true
}

// The game waits for the last shell, so that the keeper has the chance to take it.
fn Game.is_all_done(self) -> Bool {
  @is_all_grown() and not @aquarium.tank.shells.any(shell => shell.is_lying())
}

fn Game.note(edit self, event: Event, day: Int) {
  proved require event.is_about(@aquarium.tank)

  if event is not :morning | :ate(_) { @diary.push(DiaryEntry { day, event }) }
}
