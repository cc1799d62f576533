// Whether the line is right in tanks and games that are drawn at random.
import random
import ../rules/aquarium { Aquarium }
import ../rules/cave { Den }
import ../rules/chapter { Chapter }
import ../rules/concern
import ../rules/fixtures { draw_tank }
import ../rules/forecast
import ../rules/game { Game }
import ../rules/instinct
import ../rules/outlook
import ./advice { advice_on }
import ./advice_judge { expect_right_advice, lacking_room }
import ./advice_lines { advice_on_room, for_pellets }

test "in any tank, the advice asks for the best change that helps, or says that none does" (
  seed: u32,
) {
  var dice = random.new(seed)
  for _ in 0..20 {
    tank = draw_tank(edit dice)
    nearest = lacking_room(tank).min_by(who => outlook.ticks_until_molt(tank, who)) else continue
    expect_right_advice(advice_on_room(tank, nearest), tank)
  }
}

test "the advice on doorways is right all through a game" (chapter: Chapter, seed: u32) {
  var dice = random.new(seed), game = Game(chapter)
  for _ in 0..20 {
    (crayfish, caves) = (game.aquarium.tank.crayfish.size, game.aquarium.tank.caves.size)
    _ = game.make(:add_cuttlebone)
    _ = game.make(:swap_cave(dice.below(caves), Den.all[dice.below(7)]))
    for _ in 0..3 { _ = game.make(:feed(dice.below(crayfish))) }

    tank = game.aquarium.tank

    // A cuttlebone in stock could be asked for where no doorway helps.
    costly_meals = forecast.of(game.aquarium).costly_meals()
    worry = concern.chief_concern(Aquarium { ..game.aquarium, cuttlebones: 0 }, costly_meals)
    if worry is :needs_room(_) | :no_doorway_helps(_) {
      expect_right_advice(advice_on(worry, tank), tank)
    }

    for _ in 0..dice.below(200) { _ = game.tick() }
  }
}

// Whether a soft crayfish, once it's out of its shell, would have a cave to crawl for as things
// stand. It's the crayfish that's asked, and not the advice.
fn heads_for_a_cave(aquarium: Aquarium, who: Size) -> Bool {
  var later = copy aquarium
  while later.tank.crayfish[who].body.is_climbing_out() { later.tank.nourish(who) }
  instinct.urge_of(later, who) is :hide(_)
}

fn can_be_given_a_cave(aquarium: Aquarium, who: Size) -> Bool {
  for which in 0..aquarium.tank.caves.size {
    for den in Den.all {
      var changed = copy aquarium
      if changed.swap_cave(which, den) and heads_for_a_cave(changed, who) { return true }
    }
  }

  false
}

test "in any tank, the alarm asks for a cave just when one is lacking and can be given" (
  seed: u32,
) {
  var dice = random.new(seed)
  for _ in 0..50 {
    aquarium = Aquarium { tank: draw_tank(edit dice), cuttlebones: 0 }
    who = aquarium.tank.crayfish.find_where(one => one.is_exposed()) else continue
    line = advice_on(concern.chief_concern(aquarium, []), aquarium.tank)
    if not heads_for_a_cave(aquarium, who) and can_be_given_a_cave(aquarium, who) {
      expect line.contains("Give it an empty cave")
    } else {
      expect line == "{aquarium.tank.crayfish[who].name} {for_pellets}"
    }
  }
}
