// The game that's being played, and its clock.
import widgets/toasts
import ./art/puppet { Puppet }
import ./rules/cave { Den }
import ./rules/floor { Spot }
import ./rules/game { Game }
import ./rules/passing_time { ticks_per_second }
import ./words

// A hidden tab gets no frames, and the tank mustn't run on without its keeper.
const longest_frame = 0.5
const fast_speed = 3.0

pub var is_running = false
pub var is_fast = false

pub var game = Game(:lodgers)
pub var puppets: List<Puppet> = puppet.cast_for(@game.aquarium)

// The part of a tick that has gone by since the last whole one.
pub var tick_share = 0.0

pub live tank = @game.aquarium.tank
pub live has_begun = @is_running or @tank.ticks > 0

task keep_time {
  var last_frame = await Window.next_frame()
  loop {
    now = await Window.next_frame()
    seconds =
      min((now - last_frame) / 1000.0, longest_frame) * (if @is_fast { fast_speed } else { 1.0 })
    if @is_running { pass_time(seconds) }
    for who in 0..@puppets.size { @puppets[who].follow(@game.aquarium, who, seconds) }
    last_frame = now
  }
}

fn pass_time(seconds: F64) {
  @tick_share += seconds * F64(ticks_per_second)
  while @tick_share >= 1.0 {
    @tick_share -= 1.0
    _ = @game.tick()
  }
}

pub fn set_running(is_running: Bool) { @is_running = is_running }
pub fn set_fast(is_fast: Bool) { @is_fast = is_fast }

pub fn feed(who: Size) {
  if not @game.aquarium.tank.feed(who) { refuse(words.why_not_hungry(@tank.crayfish[who])) }
}

pub fn drop_pellet(spot: Spot) {
  if not @game.aquarium.drop_pellet(spot) { refuse("There are enough pellets lying about.") }
}

fn refuse(reason: Str) { toasts.show(reason, duration: 3s) }

pub fn add_cuttlebone() { _ = @game.aquarium.add_cuttlebone() }
pub fn swap_cave(which: Size, den: Den) { _ = @game.aquarium.swap_cave(which, den) }
pub fn slide_cave(which: Size, x: Int) { _ = @game.aquarium.slide_cave(which, x) }
pub fn display_shell(which: Size) { _ = @game.display_shell(which) }
pub fn leave_shell(which: Size) { _ = @game.aquarium.tank.settle_shell(which, :left) }
