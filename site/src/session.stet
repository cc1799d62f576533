// The clock of the game that's being played, the keeper's moves, and the sheets that cover it.
import widgets/toasts
import ./ahead
import ./art/pen { point }
import ./art/stage
import ./current
import ./rules/cave { Den }
import ./rules/chapter { Chapter }
import ./rules/event { Event }
import ./rules/floor { Spot }
import ./rules/game { Game, Move }
import ./rules/passing_time { ticks_per_second }
import ./rules/tank { cuttlebone_minerals }
import ./saves
import ./show
import ./sound
import ./words

// A hidden tab gets no frames, and the tank mustn't run on without its keeper.
const longest_frame = 0.5
const fast_speed = 3.0

pub type Sheet = chapters | help

live other_tabs = saves.watch_other_tabs(on.play: follow_other_tab(value))

pub var is_running = false
pub var is_fast = false

// The clock stands still while a sheet covers the tank.
pub var sheet: Sheet? = none

// This goes up whenever one game is replaced by another.
pub var game_number = 0

// The part of a tick that has gone by since the last whole one.
pub var tick_share = 0.0

pub live game = current.play.game
pub live tank = @game.aquarium.tank
pub live has_begun = @is_running or @tank.ticks > 0

task keep_time {
  show.start_over(@game.aquarium)
  var last_frame = await Window.next_frame()
  loop {
    now = await Window.next_frame()
    speed = if @is_running and @is_fast { fast_speed } else { 1.0 }
    seconds = speed * min((now - last_frame) / 1000.0, longest_frame)
    if @is_running and @sheet is none { pass_time(seconds) }
    show.advance(@game.aquarium, seconds)
    last_frame = now
  }
}

// A game that's loaded, or taken from another tab, may have been finished by an earlier version,
// or when there was no room for its stars and its cabinet.
task keep_winnings {
  restart on @game_number

  saves.save_winnings(@game)
}

fn pass_time(seconds: F64) {
  @tick_share += seconds * F64(ticks_per_second)
  while @tick_share >= 1.0 {
    @tick_share -= 1.0
    was_finished = @game.finished_on is not none
    supplied = @tank.supplied
    for event in current.tick() { react_to(event) }
    drop_in_cuttlebones(supplied)
    ahead.end_trial_if_not_hungry()
    if @game.finished_on is not none and not was_finished { finish() }
    if @tank.ticks % ticks_per_second == 0 { saves.save(@game) }
  }
}

fn react_to(event: Event) {
  show.mark(event, @tank)
  sound.announce(event)

  // A keeper who's hurrying would have no time to come to the rescue.
  if event is :molted(who, _, _) and @tank.crayfish[who].is_exposed() { @is_fast = false }
}

// Shows each cuttlebone that has been added since the tank had been supplied with this much.
fn drop_in_cuttlebones(supplied: Int) {
  for _ in 0..(@tank.supplied - supplied) / cuttlebone_minerals {
    show.add(:cuttlebone, point(450.0 + F64(Random.below(300)), 30))
  }
}

fn finish() {
  @is_fast = false
  saves.save(@game)
}

pub fn start(chapter: Chapter) {
  take_up(Game(chapter))
  @sheet = none
  saves.save(@game)
}

// If another tab plays on, this one stops its own clock, whether or not there's a newer game.
fn follow_other_tab(take newer: Game?) { take_up(newer else @game) }

fn take_up(take other: Game) {
  ahead.end_trial()
  current.replace(other)
  @game_number += 1
  @is_running = false
  @is_fast = false
  @tick_share = 0.0
  show.start_over(@game.aquarium)
}

pub fn open(sheet: Sheet) { @sheet = sheet }
pub fn close_sheet() { @sheet = none }
pub fn set_fast(is_fast: Bool) { @is_fast = is_fast }

pub fn set_running(is_running: Bool) {
  @is_running = is_running
  saves.save(@game)
}

fn refuse(reason: Str) { toasts.show(reason, duration: 3s) }

// Returns whether the move was made, and saves the game if it was.
fn make(move: Move) -> ignorable Bool {
  supplied = @tank.supplied
  was_made = current.make(move)
  drop_in_cuttlebones(supplied)
  if was_made { saves.save(@game) }
  was_made
}

pub fn feed(who: Size) {
  if not make(:feed(who)) { return refuse(words.why_not_hungry(@tank.crayfish[who])) }

  ahead.end_trial()
  show.add_over(who, :morsel)
  react_to(:ate(who))
}

pub fn drop_pellet(spot: Spot) {
  if not make(:drop_pellet(spot)) { refuse("There are enough pellets lying about.") }
}

pub fn add_cuttlebone() {
  if not make(:add_cuttlebone) { refuse("The next cuttlebone comes in the morning.") }
}

pub fn set_topping_up(is_on: Bool) { make(:set_topping_up(is_on)) }

pub fn swap_cave(which: Size, den: Den) {
  if make(:swap_cave(which, den)) { show.add(:silt, stage.cave_foot(@tank.caves[which])) }
}

pub fn slide_cave(which: Size, x: Int) { make(:slide_cave(which, x)) }

pub fn display_shell(which: Size) {
  if make(:display_shell(which)) { react_to(:shell_displayed(which)) }
}

pub fn leave_shell(which: Size) { make(:leave_shell(which)) }
