// What becomes of a scripted keeper who reads the line, and does as it says.
import random { Rng }
import ../rules/cave { Den }
import ../rules/chapter { Chapter }
import ../rules/fixtures { draw_tank, game_of, meddle }
import ../rules/floor
import ../rules/game { Game }
import ../rules/play { Play }
import ../rules/positions { positions_of }
import ../rules/tank { Tank }
import ./advice_judge { Promise, doorways_asked_for, doorways_of, named_in }
import ./advice_lines { concern_in, line_of }

// Reads the line after each press, and makes any one of the presses that it then asks for.
fn follow_the_line(edit play: Play, edit dice: Rng) {
  start = play.game.aquarium.tank
  first_line = line_of(play)
  if not first_line.contains("needs room") { return }
  who = named_in(first_line, start)[0]
  goal = doorways_asked_for(first_line, start)
  while doorways_of(play.game.aquarium.tank) != goal {
    tank = play.game.aquarium.tank
    line = line_of(play)
    expect named_in(line, tank).first() == who and doorways_asked_for(line, tank) == goal
    (which, den) = press_toward(goal, tank, edit dice)
    expect play.make(:swap_cave(which, den))
  }

  expect advice_judge.is_helped(who, start, play.game.aquarium.tank)
}

// A press of − or + on any cave whose doorway isn't yet the goal's.
fn press_toward(goal: [Int], tank: Tank, edit dice: Rng) -> (Size, Den) {
  now = doorways_of(tank)
  unfinished = positions_of(now).filter(it => now[it] != goal[it])
  which = unfinished[dice.below(unfinished.size)]
  den = tank.caves[which].den
  next = if now[which] < goal[which] { den.wider() } else { den.narrower() }
  (which, next else panic("the button is disabled"))
}

test "in any tank, the presses that the line asks for lead to what it first promised" (seed: u32) {
  var dice = random.new(seed)
  for _ in 0..50 {
    var play = Play(game_of(draw_tank(edit dice)))
    follow_the_line(edit play, edit dice)
  }
}

test "a keeper who follows the line through a game is never sent in circles" (
  chapter: Chapter,
  seed: u32,
) {
  var dice = random.new(seed), play = Play(Game(chapter))
  for _ in 0..60 {
    follow_the_line(edit play, edit dice)
    match concern_in(play.game.aquarium) {
      :worth_feeding(who) => _ = play.make(:feed(who))
      :needs_cuttlebone => _ = play.make(:add_cuttlebone)
      :fresh_shell(which) => _ = play.make(:display_shell(which))
      else => {}
    }

    for _ in 0..dice.below(80) { _ = play.tick() }
  }
}

// Goes by the line's words alone. Where they leave a choice, the dice make it.
fn do_as_told(edit play: Play, edit dice: Rng) {
  (line, tank) = (line_of(play), play.game.aquarium.tank)
  if line.contains("needs room") {
    follow_the_line(edit play, edit dice)
  } else if line.ends_with("Add a cuttlebone.") {
    expect play.make(:add_cuttlebone)
  } else if line.ends_with("a good time for a meal.") {
    expect play.make(:feed(named_in(line, tank)[0]))
  } else if line.contains("Keep it for the cabinet") {
    which = tank.shells.find_where(shell => shell.fate == :fresh) else panic("there's no shell")
    expect play.make(if dice.chance(0.5) { :display_shell(which) } else { :leave_shell(which) })
  } else if line.contains("Give it an empty cave") and dice.chance(0.5) {
    _ = play.make(:swap_cave(dice.below(tank.caves.size), :flowerpot))
  } else if line.contains("pellets") {
    soft = tank.crayfish[named_in(line, tank)[0]]
    _ = play.make(:drop_pellet(floor.nearest_spot(if soft.spot.x < 600 { 1100 } else { 100 }, 100)))
  }
}

// Up to ten minutes, with no moves at all, a few, or one every three seconds.
fn careless_start(chapter: Chapter, edit dice: Rng) -> Game {
  var game = Game(chapter)
  meddling = [0.0, 0.1, 1.0][dice.below(3)]
  for _ in 0..dice.below(200) {
    if dice.chance(meddling) { meddle(edit game, edit dice) }
    for _ in 0..30 { _ = game.tick() }
  }

  game
}

test "doing what the line says finishes the tank, however badly it began" (seed: u32) {
  set_time_limit(2m)
  var dice = random.new(seed)
  for chapter in Chapter.all {
    var play = Play(careless_start(chapter, edit dice))
    while play.game.finished_on is none and play.game.day() <= 100 {
      do_as_told(edit play, edit dice)
      for _ in 0..dice.below(50) { _ = play.tick() }
    }

    expect line_of(play).starts_with("Everyone is grown.") and play.game.finished_on is not none
  }
}

// A game in play, beside what the judge says that the line has promised.
data Sitting { play: Play, promise: Promise? = none }

fn Sitting.press(edit self, which: Size, den: Den) {
  (line, before) = (line_of(@play), @play.game.aquarium.tank)
  if not @play.make(:swap_cave(which, den)) { return }
  @promise = advice_judge.promise_after_press(@promise, line, before, @play.game.aquarium.tank)
  @expect_as_promised()
}

fn Sitting.tick(edit self) {
  before = @play.game.aquarium.tank
  _ = @play.tick()
  @promise = advice_judge.promise_after(@promise, before, @play.game.aquarium.tank)
  @expect_as_promised()
}

fn Sitting.expect_as_promised(self) {
  tank = @play.game.aquarium.tank
  match @promise {
    some(promise) => advice_judge.expect_promise_kept(promise, line_of(@play), tank)
    none => expect @play.adviser.change_held() is none
  }
}

test "while the clock runs, the line holds on and lets go just when it should" (seed: u32) {
  var dice = random.new(seed)
  for _ in 0..10 {
    var sitting = Sitting { play: Play(game_of(draw_tank(edit dice))) }
    for _ in 0..12 {
      (line, tank) = (line_of(sitting.play), sitting.play.game.aquarium.tank)
      follows = line.contains("needs room") and dice.chance(0.8)
      whim = tank.caves.map(_ => 2 + dice.below(7))
      goal = if follows { doorways_asked_for(line, tank) } else { whim }
      if goal != doorways_of(tank) {
        (which, den) = press_toward(goal, tank, edit dice)
        sitting.press(which, den)
      }

      if dice.chance(0.1) {
        _ = sitting.play.make(:drop_pellet(tank.caves[0].doorstep()))
      }

      if dice.chance(0.5) {
        for _ in 0..dice.below(130) { sitting.tick() }
      }
    }
  }
}
