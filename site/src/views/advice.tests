import json
import random { Rng }
import test_tabs { BrowserTab, css, wait }
import ../playing { card, click_each, lanes, left_alone, open_game, open_tank }
import ../rules/aquarium { Aquarium }
import ../rules/body { Body }
import ../rules/cave { Cave, Den }
import ../rules/chapter { Chapter }
import ../rules/crayfish { Crayfish }
import ../rules/fixtures { game_of, meddle, molt, run_to, switched_on, tank_of }
import ../rules/floor
import ../rules/forecast
import ../rules/game { Game }
import ../rules/instinct
import ../rules/outlook
import ../rules/pecking
import ../rules/play { Play }
import ./advice_judge {
  Promise, doorways_asked_for, doorways_of, expect_right_advice, lacking_room, named_in,
}

fn advice_for(bodies: [Body], dens: [Den], water: Size = 500, cuttlebones: Size = 0) -> Text {
  var tank = tank_of(bodies, dens, water)
  pecking.choose_homes(edit tank)
  advice_on(concern_in(Aquarium { tank, cuttlebones }), tank)
}

fn concern_in(aquarium: Aquarium) -> Concern {
  concern.chief_concern(aquarium, forecast.of(aquarium).costly_meals())
}

// What the line would say if it turned to those who lack room, with no cuttlebone in stock.
fn advice_on_room(tank: Tank, nearest: Size) -> Text {
  advice_on(concern.lack_of_room(Aquarium { tank, cuttlebones: 0 }, nearest), tank)
}

test "the advice says how to get a cave away from a rival" {
  expect advice_for([Body(4, 1400), Body(2, 1700)], [:flowerpot])
    == "B needs room to molt. Use − and + to set the cave to 3. A will lose its room."

  expect advice_for([Body(3, 1400), Body(2, 1700)], [:coconut])
    == "No doorway will help B yet, so don't feed it."
}

test "a molt that's far off is mentioned only when there's nothing else to do" {
  expect advice_for([Body(3, 0), Body(2, 1500)], [:coconut]).starts_with("A has a cave with room")
  expect advice_for([Body(3, 0), Body(2, 1600)], [:coconut]).starts_with("No doorway will help B")
}

test "the advice passes from a costly meal to the next, and then to whatever is left to say" {
  aquarium = Aquarium(tank_of([Body(2, 600), Body(3, 300), Body(1, 0)], [:teacup, :coconut]), 0)
  expect concern.chief_concern(aquarium, []) == :worth_feeding(0)
  expect concern.chief_concern(aquarium, [0]) == :worth_feeding(1)
  expect concern.chief_concern(aquarium, [0, 1]) == :no_doorway_helps(2)
}

test "room is never taken from a crayfish that's just as full" {
  expect advice_for([Body(4, 1700), Body(2, 1700)], [:flowerpot]).starts_with("No doorway")
  expect advice_for([Body(4, 1699), Body(2, 1700)], [:flowerpot]).ends_with("A will lose its room.")
}

test "meals that are being digested count in full, even past 100%" {
  var tank = tank_of([Body(4, 2000), Body(2, 1300)], [:flowerpot])
  pecking.choose_homes(edit tank)
  expect tank.feed(1) and advice_on_room(tank, 1).starts_with("No doorway")
  expect tank.feed(1) and advice_on_room(tank, 1).ends_with("A will lose its room.")
}

test "sparing another's room comes before saving presses" {
  // Two presses on the right cave would do, but would take B's room too. Two changes tie at three.
  best = ["the left cave to 5", "the left cave to 3 and the right cave to 5"]
  line = advice_for([Body(1, 1400), Body(2, 1400), Body(4, 1700)], [:pipe, :teacup])
  expect best.any(
    it => line == "C needs room to molt. Use − and + to set {it}. A will lose its room."
  )
}

test "cuttlebone is suggested only if there's some left" {
  expect advice_for([Body(3, 900)], [:coconut], water: 39, cuttlebones: 1)
    .ends_with("Add a cuttlebone.")
  expect advice_for([Body(3, 900)], [:coconut], water: 39).ends_with("each morning.")
  expect advice_for([Body(3, 1400)], [:coconut], water: 40) == "All is well. Watch the seams."
}

// The crayfish are of any size, some are soft or short of a claw, and many are equally full.
fn draw_tank(edit dice: Rng) -> Tank {
  bodies = List.filled_by(1 + dice.below(5), _ => {
    left_claw = if dice.chance(0.3) { dice.below(3) } else { body.whole_claw }
    Body(1 + dice.below(5), 200 * dice.below(11), left_claw)
  })

  var tank = tank_of(bodies, List.filled_by(1 + dice.below(3), _ => Den.all[dice.below(7)]))
  for who in 0..bodies.size {
    _ = tank.enter(who, dice.below(tank.caves.size))
    if dice.chance(0.25) { molt(edit tank, who) }
    if dice.chance(0.1) { molt(edit tank, who) }
    if dice.chance(0.3) { tank.nourish(who) }
    for _ in 0..dice.below(3) { _ = tank.feed(who) }
  }

  pecking.choose_homes(edit tank)
  tank
}

test "in any tank, the advice asks for the best change that helps, or says that none does" (
  seed: u32,
) {
  var dice = random.new(seed)
  for _ in 0..20 {
    tank = draw_tank(edit dice)
    nearest = lacking_room(tank).min_by(who => outlook.ticks_until_molt(tank, who)) else continue
    expect_right_advice(advice_on_room(tank, nearest), tank)
  }
}

test "the advice on doorways is right all through a game" (chapter: Chapter, seed: u32) {
  var dice = random.new(seed), game = Game(chapter)
  for _ in 0..20 {
    (crayfish, caves) = (game.aquarium.tank.crayfish.size, game.aquarium.tank.caves.size)
    _ = game.make(:add_cuttlebone)
    _ = game.make(:swap_cave(dice.below(caves), Den.all[dice.below(7)]))
    for _ in 0..3 { _ = game.make(:feed(dice.below(crayfish))) }

    tank = game.aquarium.tank

    // A cuttlebone in stock could be asked for where no doorway helps.
    costly_meals = forecast.of(game.aquarium).costly_meals()
    worry = concern.chief_concern(Aquarium { ..game.aquarium, cuttlebones: 0 }, costly_meals)
    if worry is :needs_room(_) | :no_doorway_helps(_) {
      expect_right_advice(advice_on(worry, tank), tank)
    }

    for _ in 0..dice.below(200) { _ = game.tick() }
  }
}

// Looking ahead is slow, and only bears on a line that would otherwise suggest a meal.
fn line_of(play: Play) -> Text {
  aquarium = play.game.aquarium
  var worry = play.adviser.chief_concern(aquarium, [])
  if worry is :worth_feeding(_) { worry = concern_in(aquarium) }
  advice_on(worry, aquarium.tank)
}

// Reads the line after each press, and makes any one of the presses that it then asks for.
fn follow_the_line(edit play: Play, edit dice: Rng) {
  start = play.game.aquarium.tank
  first_line = line_of(play)
  if not first_line.contains("needs room") { return }
  who = named_in(first_line, start)[0]
  goal = doorways_asked_for(first_line, start)
  while doorways_of(play.game.aquarium.tank) != goal {
    tank = play.game.aquarium.tank
    line = line_of(play)
    expect named_in(line, tank).first() == who and doorways_asked_for(line, tank) == goal
    (which, den) = press_toward(goal, tank, edit dice)
    expect play.make(:swap_cave(which, den))
  }

  expect advice_judge.is_helped(who, start, play.game.aquarium.tank)
}

// A press of − or + on any cave whose doorway isn't yet the goal's.
fn press_toward(goal: [Int], tank: Tank, edit dice: Rng) -> (Size, Den) {
  now = doorways_of(tank)
  unfinished = List<Size>.filled_by(now.size, it => it).filter(it => now[it] != goal[it])
  which = unfinished[dice.below(unfinished.size)]
  den = tank.caves[which].den
  next = if now[which] < goal[which] { den.wider() } else { den.narrower() }
  (which, next else panic("the button is disabled"))
}

test "in any tank, the presses that the line asks for lead to what it first promised" (seed: u32) {
  var dice = random.new(seed)
  for _ in 0..50 {
    var play = Play(game_of(draw_tank(edit dice)))
    follow_the_line(edit play, edit dice)
  }
}

test "a keeper who follows the line through a game is never sent in circles" (
  chapter: Chapter,
  seed: u32,
) {
  var dice = random.new(seed), play = Play(Game(chapter))
  for _ in 0..60 {
    follow_the_line(edit play, edit dice)
    match concern_in(play.game.aquarium) {
      :worth_feeding(who) => _ = play.make(:feed(who))
      :needs_cuttlebone => _ = play.make(:add_cuttlebone)
      :fresh_shell(which) => _ = play.make(:display_shell(which))
      else => {}
    }

    for _ in 0..dice.below(80) { _ = play.tick() }
  }
}

// Goes by the line's words alone. Where they leave a choice, the dice make it.
fn do_as_told(edit play: Play, edit dice: Rng) {
  (line, tank) = (line_of(play), play.game.aquarium.tank)
  if line.contains("needs room") {
    follow_the_line(edit play, edit dice)
  } else if line.ends_with("Add a cuttlebone.") {
    expect play.make(:add_cuttlebone)
  } else if line.ends_with("a good time for a meal.") {
    expect play.make(:feed(named_in(line, tank)[0]))
  } else if line.contains("Keep it for the cabinet") {
    which = tank.shells.find_where(shell => shell.fate == :fresh) else panic("there's no shell")
    expect play.make(if dice.chance(0.5) { :display_shell(which) } else { :leave_shell(which) })
  } else if line.contains("Give it an empty cave") and dice.chance(0.5) {
    _ = play.make(:swap_cave(dice.below(tank.caves.size), :flowerpot))
  } else if line.contains("pellets") {
    soft = tank.crayfish[named_in(line, tank)[0]]
    _ = play.make(:drop_pellet(floor.nearest_spot(if soft.spot.x < 600 { 1100 } else { 100 }, 100)))
  }
}

// Up to ten minutes, with no moves at all, a few, or one every three seconds.
fn careless_start(chapter: Chapter, edit dice: Rng) -> Game {
  var game = Game(chapter)
  meddling = [0.0, 0.1, 1.0][dice.below(3)]
  for _ in 0..dice.below(200) {
    if dice.chance(meddling) { meddle(edit game, edit dice) }
    for _ in 0..30 { _ = game.tick() }
  }

  game
}

test "doing what the line says finishes the tank, however badly it began" (seed: u32) {
  set_time_limit(2m)
  var dice = random.new(seed)
  for chapter in Chapter.all {
    var play = Play(careless_start(chapter, edit dice))
    while play.game.finished_on is none and play.game.day() <= 100 {
      do_as_told(edit play, edit dice)
      for _ in 0..dice.below(50) { _ = play.tick() }
    }

    expect line_of(play).starts_with("Everyone is grown.") and play.game.finished_on is not none
  }
}

test "a change that's asked for in place of a costly meal is seen through like any other" {
  var game = Game(:soft_water)
  expect game.make(:swap_cave(0, :flowerpot))
  for second in 0..=288 {
    run_to(edit game, second)
    _ = game.make(:add_cuttlebone)
  }

  var play = Play(game)
  expect concern.chief_concern(game.aquarium, []) is :worth_feeding(_)
  expect line_of(play) == "Rust needs room to molt. Use − and + to set the right cave to 4."
  expect play.make(:swap_cave(1, :teacup))
  expect play.adviser.chief_concern(play.game.aquarium, []) is :under_way(_)
}

// A game in play, beside what the judge says that the line has promised.
data Sitting { play: Play, promise: Promise? = none }

fn Sitting.press(edit self, which: Size, den: Den) {
  (line, before) = (line_of(@play), @play.game.aquarium.tank)
  if not @play.make(:swap_cave(which, den)) { return }
  @promise = advice_judge.promise_after_press(@promise, line, before, @play.game.aquarium.tank)
  @expect_as_promised()
}

fn Sitting.tick(edit self) {
  before = @play.game.aquarium.tank
  _ = @play.tick()
  @promise = advice_judge.promise_after(@promise, before, @play.game.aquarium.tank)
  @expect_as_promised()
}

fn Sitting.expect_as_promised(self) {
  tank = @play.game.aquarium.tank
  match @promise {
    some(promise) => advice_judge.expect_promise_kept(promise, line_of(@play), tank)
    none => expect @play.adviser.change_held() is none
  }
}

test "while the clock runs, the line holds on and lets go just when it should" (seed: u32) {
  var dice = random.new(seed)
  for _ in 0..10 {
    var sitting = Sitting { play: Play(game_of(draw_tank(edit dice))) }
    for _ in 0..12 {
      (line, tank) = (line_of(sitting.play), sitting.play.game.aquarium.tank)
      follows = line.contains("needs room") and dice.chance(0.8)
      whim = tank.caves.map(_ => 2 + dice.below(7))
      goal = if follows { doorways_asked_for(line, tank) } else { whim }
      if goal != doorways_of(tank) {
        (which, den) = press_toward(goal, tank, edit dice)
        sitting.press(which, den)
      }

      if dice.chance(0.1) {
        _ = sitting.play.make(:drop_pellet(tank.caves[0].doorstep()))
      }

      if dice.chance(0.5) {
        for _ in 0..dice.below(130) { sitting.tick() }
      }
    }
  }
}

fn advice(tab: BrowserTab) -> Text { tab.texts(css(".advice")).join("") }

test "following the advice saves a crayfish that has outgrown its cave" with test_tabs {
  tab = open_tank()
  expect advice(tab) == "Pip needs room to molt. Use − and + to set the left cave to 4."
  click_each(tab, ["Narrow cave 2", "Feed Pip", "Feed Pip", "Begin"])
  wait(22s)
  expect advice(tab)
    .starts_with("Pip is soft in the open! Give it an empty cave with a doorway of 4")
  tab.click("Widen cave 1")
  wait(5s)
  expect advice(tab).starts_with("Pip's size 3 shell is lying on the gravel.")
  wait(15s)
  expect tab.is_visible("No claws lost")
}

fn open_chapter(title: Str, fed_twice: [Str]) -> BrowserTab {
  tab = open_tank()
  click_each(tab, ["Tanks", title])
  for name in fed_twice { click_each(tab, ["Feed {name}", "Feed {name}"]) }
  tab
}

fn has_room(tab: BrowserTab, name: Str) -> Bool { card(tab, name)[1].starts_with("Room to molt") }

test "the advice names the cave to change, and the doorway to set it to" with test_tabs {
  tab = open_tank()
  expect advice(tab) == "Pip needs room to molt. Use − and + to set the left cave to 4."
  tab.click("Widen cave 1")
  expect has_room(tab, "Pip")
}

test "the advice changes two caves where a rival would take the one" with test_tabs {
  tab = open_tank()
  click_each(tab, ["Narrow cave 1", "Narrow cave 2", "Narrow cave 2"])
  expect advice(tab)
    == "Pip needs room to molt. Use − and + to set the left cave to 4 and the right cave to 4."
  click_each(tab, ["Widen cave 1", "Widen cave 1", "Widen cave 2", "Widen cave 2"])
  expect has_room(tab, "Pip")
}

test "the advice passes over a crayfish that no change helps" with test_tabs {
  tab = open_chapter("Lefty", fed_twice: ["Duchess"])
  expect advice(tab) == "Moss needs room to molt. Use − and + to set the left cave to 3."
  tab.click("Widen cave 1")
  expect has_room(tab, "Moss") and has_room(tab, "Duchess")
}

test "the advice asks for no doorway that a stronger crayfish would take" with test_tabs {
  one_cave = open_chapter("The Only Cave", fed_twice: ["Goliath", "Clementine"])
  expect advice(one_cave) == "No doorway will help Clementine yet, so don't feed it."
  one_cave.close()
  brood = open_chapter("The Brood", fed_twice: ["Eeny", "Meeny", "Miny"])
  expect advice(brood) == "No doorway will help Moe yet, so don't feed it."
}

test "the only cave goes to whoever is fuller, and is left alone while it's soft" with test_tabs {
  tab = open_chapter("The Only Cave", fed_twice: ["Goliath"])
  expect advice(tab) == "No doorway will help Button yet, so don't feed it."

  click_each(tab, ["Feed Button", "Feed Button"])
  expect advice(tab)
    == "Button needs room to molt. Use − and + to set the cave to 2. Goliath will lose its room."
  for _ in 0..4 { tab.click("Narrow cave 1") }
  expect has_room(tab, "Button") and not has_room(tab, "Goliath")

  click_each(tab, ["Add cuttlebone", "Begin"])
  wait(25s)
  click_each(tab, ["Pause", "Keep Button's size 1 shell"])
  expect tab.is_visible("Button is soft inside")
  expect advice(tab) == "No doorway will help Goliath yet, so don't feed it."
}

test "the longest advice on doorways fits the space that's kept for it on a phone" with test_tabs {
  tab = open_tank()
  tab.resize(360, 740)
  kept = tab.bounding_box(css(".advice")).height

  brood = Chapter.brood.aquarium().tank
  bodies = [Body(2, 0), Body(2, 0), Body(3, 0), Body(5, 0), Body(1, 1700)]
  crayfish = List.filled_by(5, who => Crayfish { ..brood.crayfish[who], body: bodies[who] })
  caves = brood.caves.map(cave => Cave { ..cave, den: :coconut })
  game = game_of(Tank(crayfish, caves, 100), chapter: :brood)
  tab.store(:local, "game", json.encode(game))
  wait(1s)
  expect advice(tab)
    == "Ghost needs room to molt. Set the left cave to 2, the middle cave to 2 and the right cave to 2. Eeny, Meeny and Miny will lose their room."
  expect tab.bounding_box(css(".advice")).height == kept
  expect not tab.overflows_horizontally(css("html"))
}

const for_button = "Button needs room to molt. Use − and + to set the cave to 2."
const for_goliath = "Goliath needs room to molt. Use − and + to set the cave to 5."

// Starts on the change that's asked for Button, which takes the only cave from 6 to 2.
fn narrow_for_button(down_to: Int) -> BrowserTab {
  tab = open_chapter("The Only Cave", fed_twice: ["Goliath"])
  tab.click("Feed Button")
  expect advice(tab) == "{for_button} Goliath will lose its room."
  for _ in down_to..6 { tab.click("Narrow cave 1") }
  tab
}

test "the advice sees a change through, and warns only of what's still to lose" with test_tabs {
  tab = narrow_for_button(down_to: 5)
  expect advice(tab) == "{for_button} Goliath will lose its room."
  for _ in 0..2 {
    tab.click("Narrow cave 1")
    expect advice(tab) == for_button
  }

  tab.click("Narrow cave 1")
  expect advice(tab) == "Button has a cave with room to molt in, so this is a good time for a meal."
}

test "a double click is two presses on the way" with test_tabs {
  tab = narrow_for_button(down_to: 6)
  tab.double_click("Narrow cave 1")
  expect tab.texts(css(".doorway")) == ["4"] and advice(tab) == for_button
}

test "a press the other way makes the advice think afresh" with test_tabs {
  tab = narrow_for_button(down_to: 3)
  expect advice(tab) == for_button
  tab.click("Widen cave 1")
  expect advice(tab).starts_with(for_goliath)
}

test "a meal makes the advice think afresh, and a cuttlebone doesn't" with test_tabs {
  tab = narrow_for_button(down_to: 4)
  expect advice(tab) == for_button
  tab.click("Feed Clementine")
  expect advice(tab).starts_with(for_goliath)
  tab.close()

  again = narrow_for_button(down_to: 4)
  again.click("Add cuttlebone")
  expect advice(again) == for_button
}

test "the advice waits ten seconds for the next press" with test_tabs {
  tab = narrow_for_button(down_to: 4)
  tab.click("Begin")
  wait(5s)
  expect advice(tab) == for_button
  wait(7s)
  expect advice(tab).starts_with("There aren't enough minerals")
}

test "the caves of a change can be taken in either order" with test_tabs {
  (first, second, still_to_change) =
    each(("Widen cave 2", "Widen cave 1", "left"), ("Widen cave 1", "Widen cave 2", "right"))
  tab = open_tank()
  click_each(tab, ["Narrow cave 2", "Feed Bruno", "Feed Bruno"])
  expect advice(tab)
    == "Pip needs room to molt. Use − and + to set the left cave to 4 and the right cave to 4."
  tab.click(first)
  expect advice(tab)
    == "Pip needs room to molt. Use − and + to set the {still_to_change} cave to 4."
  tab.click(second)
  expect has_room(tab, "Pip")
}

test "starting a tank clears the change that was under way" with test_tabs {
  tab = narrow_for_button(down_to: 4)
  click_each(tab, ["Tanks", "Two Lodgers"])
  expect advice(tab) == "Pip needs room to molt. Use − and + to set the left cave to 4."
}

test "a refused meal is no meal, and nor is a pellet until it's eaten" with test_tabs {
  tab = narrow_for_button(down_to: 4)
  tab.press("1")
  expect tab.is_visible("Goliath is still digesting.")
  click_each(tab, ["Move cave 1 left", "Begin"])
  playing.click_in_tank(tab, 760, 600)
  expect advice(tab) == for_button
  wait(5s)
  expect advice(tab).starts_with(for_goliath)
}

const for_minerals = "There aren't enough minerals for the next molt. Add a cuttlebone."

fn expect_cuttlebones_asked_for(tab: BrowserTab, count: Int) {
  for _ in 0..count {
    expect advice(tab) == for_minerals
    tab.click("Add cuttlebone")
  }
}

test "where no doorway will help, the advice first asks for the cuttlebone that's short"
    with test_tabs {
  tab = open_game(left_alone(:one_cave, until: 160))
  expect_cuttlebones_asked_for(tab, 2)
  expect advice(tab) == "No doorway will help Clementine yet, so don't feed it."
}

test "a doorway that will help still comes before a cuttlebone" with test_tabs {
  tab = open_game(left_alone(:soft_water, until: 180))
  expect advice(tab) == "Inky needs room to molt. Use − and + to set the right cave to 3."
  tab.click("Widen cave 2")
  expect_cuttlebones_asked_for(tab, 4)
  expect advice(tab) == "No doorway will help Rust yet, so don't feed it."
}

test "with no cuttlebone in stock, the advice still says that no doorway will help" with test_tabs {
  var game = switched_on(:soft_water)
  expect game.make(:swap_cave(1, :teacup)) and game.make(:feed(2)) and game.make(:feed(2))
  run_to(edit game, 85)
  expect outlook.mineral_shortfall(game.aquarium.tank) > 0 and game.aquarium.cuttlebones == 0
  expect advice(open_game(game)) == "No doorway will help Rust yet, so don't feed it."
}

const for_pellets = "is soft in the open! Drop several pellets far from it to draw the others off."

test "with an empty cave there already, the alarm asks for pellets, and they save the claw"
    with test_tabs {
  tab = open_game(left_alone(:brood, until: 170))
  expect advice(tab) == "Moe {for_pellets}" and lanes(tab)[3].ends_with("loses a claw")
  for _ in 0..6 { tab.press("l") }
  expect not lanes(tab)[3].ends_with("loses a claw")
}

test "with someone soft in every cave, the alarm asks for pellets" with test_tabs {
  var game = switched_on(:one_cave)
  expect game.make(:feed(0)) and game.make(:feed(0))
  run_to(edit game, 130)
  tab = open_game(game)
  expect tab.is_visible("Clementine is soft inside") and advice(tab) == "Button {for_pellets}"
}

test "the alarm asks for a cave until it has been given one" with test_tabs {
  tab = open_game(left_alone(:lodgers, until: 100))
  expect advice(tab)
    == "Pip is soft in the open! Give it an empty cave with a doorway of 4 or more, or drop pellets to draw the others off."
  tab.click("Widen cave 1")
  expect advice(tab) == "Pip {for_pellets}"
}

// Whether a soft crayfish, once it's out of its shell, would have a cave to crawl for as things
// stand. It's the crayfish that's asked, and not the advice.
fn heads_for_a_cave(aquarium: Aquarium, who: Size) -> Bool {
  var later = copy aquarium
  while later.tank.crayfish[who].body.is_climbing_out() { later.tank.nourish(who) }
  instinct.urge_of(later, who) is :hide(_)
}

fn can_be_given_a_cave(aquarium: Aquarium, who: Size) -> Bool {
  for which in 0..aquarium.tank.caves.size {
    for den in Den.all {
      var changed = copy aquarium
      if changed.swap_cave(which, den) and heads_for_a_cave(changed, who) { return true }
    }
  }

  false
}

test "in any tank, the alarm asks for a cave just when one is lacking and can be given" (
  seed: u32,
) {
  var dice = random.new(seed)
  for _ in 0..50 {
    aquarium = Aquarium { tank: draw_tank(edit dice), cuttlebones: 0 }
    who = aquarium.tank.crayfish.find_where(one => one.is_exposed()) else continue
    line = advice_on(concern.chief_concern(aquarium, []), aquarium.tank)
    if not heads_for_a_cave(aquarium, who) and can_be_given_a_cave(aquarium, who) {
      expect line.contains("Give it an empty cave")
    } else {
      expect line == "{aquarium.tank.crayfish[who].name} {for_pellets}"
    }
  }
}

test "a fresh shell comes before minerals, unless someone who lacks room is near its molt"
    with test_tabs {
  tab = open_game(left_alone(:one_cave, until: 152))
  expect advice(tab).starts_with("Button's size 1 shell is lying on the gravel.")

  var game = Game(:one_cave)
  expect game.make(:feed(1))
  run_to(edit game, 152)
  tab.store(:local, "game", json.encode(game))
  expect tab.texts(css(".shed :is(b, small)"))[..2]
    == ["Button, size 1", "10 minerals · food in 3 s"]
  expect_cuttlebones_asked_for(tab, 2)
  expect advice(tab) == "No doorway will help Clementine yet, so don't feed it."
}
