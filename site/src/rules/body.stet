// One crayfish's body: how it fills its shell, when it chooses to shed, and what a molt does to it.
// Time is counted in ticks, of which there are ten to a second.
import json { Json }

pub const adult_size = 5
pub const molts_to_regrow = 3

// An adult that loses a claw goes on molting until it has it back, and that's as big as any gets.
pub const largest_size = adult_size + molts_to_regrow

pub const full = 2000
pub const meal = 400
pub const ticks_soft = 200

// A crayfish starts to store minerals when it's this full, and goes off its food at the next mark.
pub const storing_fullness = 800
pub const restless_fullness = 1400

const belly_room = 2 * meal
const grazed_per_tick = 1
const digested_per_tick = 5
const ticks_climbing_out = 40

pub type ShellSize = Int where 1 <= it <= largest_size
pub type Fullness = Int where 0 <= it <= full

// How many molts' worth of a claw there is. It's 0 when the claw has just been lost.
pub type Claw = Int where 0 <= it <= molts_to_regrow
pub const whole_claw = molts_to_regrow

// A tight cave fits a crayfish now, and won't once it has molted. The safer a crayfish feels, the
// sooner it sheds.
pub table Shelter | sheds_at: Int {
  roomy           | 1600
  tight           | 1800
  open            | 2000
}

pub type Body {
  pub readonly size: ShellSize,
  pub readonly left_claw: Claw,
  pub readonly right_claw: Claw = whole_claw,
  pub readonly fullness: Fullness,
  pub readonly belly: Int where 0 <= it <= belly_room = 0,
  pub readonly stored: Int where 0 <= it <= 90 = 0,
  pub readonly soft_ticks: Int where 0 <= it <= ticks_soft = 0,
}
  // There are always enough molts left for a lost claw to come back.
  claim @size + molts_to_regrow - min(@left_claw, @right_claw) <= largest_size
  claim if @soft_ticks > 0 { @fullness == 0 }
  // Only a molt changes the size of the shell, or gives back any of a claw.
  claim every method except [molt] { has_not_grown(old self, self) }
  claim every method except [molt, lose_claw] {
    @left_claw == old @left_claw and @right_claw == old @right_claw
  }
  claim every method except [molt] { lost_one_claw_at_most(old self, self) }

pub Body is Json

pub spec fn has_not_grown(was: Body, now: Body) -> Bool {
  now.size == was.size and now.left_claw <= was.left_claw and now.right_claw <= was.right_claw
}

pub spec fn has_same_claws(was: Body, now: Body) -> Bool {
  now.left_claw == was.left_claw and now.right_claw == was.right_claw
}

// One whole claw has gone, from a crayfish of size 5 or less that had some of each.
pub spec fn lost_a_claw(was: Body, now: Body) -> Bool {
  lost_left = was.left_claw == 3 and now.left_claw == 0 and now.right_claw == was.right_claw
  lost_right = was.right_claw == 3 and now.right_claw == 0 and now.left_claw == was.left_claw
  was.size <= 5 and was.left_claw > 0 and was.right_claw > 0 and (lost_left or lost_right)
}

pub spec fn lost_one_claw_at_most(was: Body, now: Body) -> Bool {
  has_same_claws(was, now) or lost_a_claw(was, now)
}

// What holds for one change holds for any run of them, and so from one molt to the next.
pub proof fn no_second_claw_is_lost(first: Body, second: Body, third: Body) {
  require has_not_grown(first, second) and lost_one_claw_at_most(first, second)
  require lost_one_claw_at_most(second, third)
  claim lost_one_claw_at_most(first, third)
}

// A molt adds one size, and a third of each claw that isn't whole, and leaves the crayfish soft.
pub spec fn has_molted(was: Body, now: Body) -> Bool {
  now.size == was.size + 1
    and now.left_claw == min(was.left_claw + 1, 3)
    and now.right_claw == min(was.right_claw + 1, 3)
    and now.fullness == 0
    and now.soft_ticks > 0
}

pub spec fn fullness_a_tick_later(was: Body) -> Int {
  is_filling = was.soft_ticks == 0 and was.is_growing()
  if is_filling { min(was.fullness + 1 + min(was.belly, 5), full) } else { was.fullness }
}

pub fn Body.new(size: ShellSize, fullness: Fullness, left_claw: Claw = whole_claw) -> Body {
  require size <= adult_size

  Body { size, fullness, left_claw }
}

// The minerals that a shell of this size is made of.
pub fn shell_minerals(size: Int) -> Int { 10 * size }

pub fn Body.minerals_needed(self) -> Int { shell_minerals(@size + 1) }
pub fn Body.has_minerals(self) -> Bool { @stored >= @minerals_needed() }
pub fn Body.minerals_held(self) -> Int { @stored + shell_minerals(@size) }

// Meals that are still being digested count in full, even past 100%.
pub fn Body.fullness_with_meals(self) -> Int { @fullness + @belly }

pub fn Body.molts_until_whole(self) -> Int { whole_claw - min(@left_claw, @right_claw) }

pub fn Body.is_growing(self) -> Bool {
  claim result == (@size < 5 or @left_claw < 3 or @right_claw < 3)

  // Nobody is left at the largest size with a claw still to grow.
  claim if result { @size < largest_size }

  @size < adult_size or @molts_until_whole() > 0
}

pub fn Body.is_soft(self) -> Bool { @soft_ticks > 0 }
pub fn Body.is_grown(self) -> Bool { not @is_growing() and not @is_soft() }
pub fn Body.is_climbing_out(self) -> Bool { @soft_ticks > ticks_soft - ticks_climbing_out }

pub fn Body.is_restless(self) -> Bool {
  claim result == (@is_growing() and 100 * @fullness >= 70 * full)

  @is_growing() and @fullness >= restless_fullness
}

pub fn Body.has_appetite(self) -> Bool {
  not @is_soft() and not @is_restless() and @belly + meal <= belly_room
}

pub fn Body.wants_minerals(self) -> Bool {
  @is_growing() and @fullness >= storing_fullness and not @has_minerals()
}

pub fn Body.chooses_to_shed(self, shelter: Shelter) -> Bool {
  spec has_molts_left = @size < 5 or @left_claw < 3 or @right_claw < 3
  spec is_able = has_molts_left and @soft_ticks == 0 and @stored >= 10 * (@size + 1)
  spec percent = if shelter == :roomy { 80 } else if shelter == :tight { 90 } else { 100 }
  claim result == (is_able and 100 * @fullness >= percent * full)

  // It never gives up the chance of a cave while there's still room in its shell.
  claim if result and shelter == :open { @fullness == full }

  @is_growing() and not @is_soft() and @has_minerals() and @fullness >= shelter.sheds_at
}

// A crayfish loses at most one claw for each molt, and past adult size they're too thick to pull
// off.
pub fn Body.can_lose_claw(self) -> Bool {
  spec has_a_whole_claw = @left_claw == 3 or @right_claw == 3
  spec has_just_lost_one = @left_claw == 0 or @right_claw == 0
  claim result == (@soft_ticks > 0 and @size <= 5 and has_a_whole_claw and not has_just_lost_one)

  @is_soft()
    and @size <= adult_size
    and min(@left_claw, @right_claw) > 0
    and max(@left_claw, @right_claw) == whole_claw
}

pub fn Body.eat(edit self) {
  proved require @has_appetite()

  @belly += meal
}

pub fn Body.store_mineral(edit self) {
  proved require @wants_minerals()

  @stored += 1
}

// A soft crayfish only hardens. A hard one grazes and digests, and so fills its shell.
pub fn Body.live_a_tick(edit self) {
  claim @fullness == fullness_a_tick_later(old self) and @soft_ticks == max(old @soft_ticks - 1, 0)

  if @is_soft() {
    @soft_ticks -= 1
    return
  }

  digested = min(@belly, digested_per_tick)
  @belly -= digested
  if @is_growing() {
    @fullness = min(@fullness + grazed_per_tick + digested, full)
  }
}

// The stored minerals go into the new shell, and the old shell takes its own away with it.
pub fn Body.molt(edit self) {
  proved require @is_growing() and @has_minerals()
  claim has_molted(old self, self)
  claim @molts_until_whole() == max(old @molts_until_whole() - 1, 0)
  claim @minerals_held() == old @minerals_held() - shell_minerals(old @size)

  @stored -= @minerals_needed()
  @size += 1
  @left_claw = min(@left_claw + 1, whole_claw)
  @right_claw = min(@right_claw + 1, whole_claw)
  @fullness = 0
  @soft_ticks = ticks_soft
}

pub fn Body.lose_claw(edit self) {
  proved require @can_lose_claw()
  claim lost_a_claw(old self, self) and @molts_until_whole() == 3

  // A claw that's on its way back is never lost again, so nothing can put off its return.
  claim if old @left_claw < 3 { @left_claw == old @left_claw }
  claim if old @right_claw < 3 { @right_claw == old @right_claw }

  if @left_claw == whole_claw { @left_claw = 0 } else { @right_claw = 0 }
}

// How long a hard crayfish takes to get this full, on grazing and what it has already eaten.
pub fn Body.ticks_until_filled_to(self, fullness: Int) -> Int {
  gap = max(fullness - @fullness, 0)
  max(gap.ceil_div(grazed_per_tick + digested_per_tick), (gap - @belly).ceil_div(grazed_per_tick))
}
