// The switch "Add it for me", on the page. rules/aquarium.tests has the tick of each cuttlebone.
import test_tabs { BrowserTab, css, role, wait }
import ./playing {
  card, click_each, lanes, left_alone, open_game, open_on_phone, open_tank, tab_to_and_press,
  tank_scale,
}
import ./rules/fixtures { as_saved_before_the_switch, run_to, switched_on }
import ./rules/chapter { Chapter }

with test_tabs

const switch = "Add it for me"

fn expect_supplies(tab: BrowserTab, water: Int, left: Int) {
  expect tab.texts(css(".water, .stock"))
    == ["{water} in the water", "{left} left, and one more a day"]
}

fn cards_short(tab: BrowserTab) -> Int {
  tab.texts(css(".progress")).count(line => line.ends_with("short of minerals"))
}

// The switch has been on since before Begin, and the game is paused at this second.
fn open_switched_on(chapter: Chapter, second: Int) -> BrowserTab {
  var game = switched_on(chapter)
  run_to(edit game, second)
  open_game(game)
}

// Nothing else near the top of the water is so white.
fn is_cuttlebone_sinking(tab: BrowserTab) -> Bool {
  scale = tank_scale(tab)
  any step in 0..=10 {
    any y in [40.0, 55.0, 70.0] {
      color = tab.color_at(css("#tank"), (450.0 + 30.0 * F64(step)) * scale, y * scale)
      color.a == 255 and color.r + color.g + color.b > 740
    }
  }
}

test "before Begin, the switch adds what's needed and no more" {
  tab = open_tank()
  expect tab.is_visible(role(:switch, switch)) and not tab.is_checked(switch)
  tab.click(switch)
  expect tab.is_checked(switch) and tab.is_visible("Begin")
  expect_supplies(tab, 50, 2)
}

test "the switch outlasts a reload, and is off in the next tank" {
  set_time_limit(2m)
  tab = open_game(left_alone(:lodgers, until: 60))
  tab.click(switch)
  tab.reload()
  expect tab.is_checked(switch)
  tab.click("Play")
  wait(9s)
  expect_supplies(tab, 10, 4)
  wait(11s)
  expect_supplies(tab, 20, 2)
  click_each(tab, ["Tanks", "Lefty", "Start Lefty"])
  expect not tab.is_checked(switch)
}

test "the switch is off in a game that an earlier version saved" {
  tab = open_tank()
  tab.click(switch)
  saved = as_saved_before_the_switch(left_alone(:soft_water, until: 190))
  tab.store(:local, "game", saved, is_heard: false)
  tab.reload()
  expect not tab.is_checked(switch)
  expect_supplies(tab, 0, 7)
}

test "the last cuttlebone drops into the tank, and then the switch waits without complaint" {
  tab = open_switched_on(:soft_water, 19)
  expect_supplies(tab, 0, 1)
  tab.click("Play")
  wait(500ms)
  expect not is_cuttlebone_sinking(tab)
  wait(500ms)
  expect is_cuttlebone_sinking(tab)
  for _ in 0..5 {
    wait(1s)
    expect tab.count(css(".toast")) == 0
  }

  expect_supplies(tab, 0, 0)
  expect card(tab, "Chalk")[2].ends_with("short of minerals")

  // The key still says why it can't.
  tab.press("c")
  expect tab.count(css(".toast")) == 1
}

test "turning the switch on while paused adds enough at once, and only once" {
  tab = open_game(left_alone(:soft_water, until: 190))
  expect_supplies(tab, 0, 7)
  expect cards_short(tab) == 3 and not is_cuttlebone_sinking(tab)
  for is_on in [true, false, true] {
    tab.click(switch)
    expect tab.is_checked(switch) == is_on and cards_short(tab) == 0
    expect_supplies(tab, 120, 3)
  }

  wait(500ms)
  expect is_cuttlebone_sinking(tab) and tab.is_visible("Paused. Carry on")
}

test "once the switch is off, adding cuttlebone is left to the keeper again" {
  set_time_limit(2m)
  tab = open_switched_on(:lefty, 50)
  expect_supplies(tab, 20, 2)
  click_each(tab, [switch, "Fast forward", "Play"])
  wait(10s)
  expect_supplies(tab, 0, 3)
  expect card(tab, "Moss")[2].ends_with("short of minerals")
  click_each(tab, ["Pause", "Add cuttlebone"])
  expect_supplies(tab, 30, 2)
  wait(500ms)
  expect is_cuttlebone_sinking(tab)
}

// Chalk has stored nothing yet, and the cuttlebones that it needs are added at 20 and 30 seconds.
test "a meal that's tried, and then the timeline, count the cuttlebones that are still to come" {
  tab = open_game(left_alone(:soft_water, until: 10))
  tab.click("What if? Feed Chalk")
  expect lanes(tab)[0] == "No molt this minute"
  tab.click(switch)
  expect_supplies(tab, 0, 1)
  expect lanes(tab)[0] == "Sheds in 50 s, safe in the coconut"
  tab.click("Give the meal")
  expect lanes(tab)[0] == "Sheds in 50 s, safe in the coconut"
  tab.click(switch)
  expect lanes(tab)[0] == "No molt this minute"
}

test "the other keys still work while the switch has the focus" {
  tab = open_tank()
  tab_to_and_press(tab, switch, key: "space")
  for key in ["c", "p"] { tab.press(key) }
  expect tab.is_checked(switch) and tab.is_focused(switch) and tab.is_visible("Pause")
  expect_supplies(tab, 80, 1)
}

test "a finger can work the switch by its words" {
  tab = open_on_phone(left_alone(:soft_water, until: 190))
  label = css("label", text: switch)
  tab.tap(label)
  expect tab.is_checked(switch) and tab.bounding_box(label).height >= 32.0
  expect_supplies(tab, 120, 3)
}

test "a second tab follows the switch, and adds none of its own" {
  first = open_game(left_alone(:soft_water, until: 190))
  second = open_tank()
  for (tab, is_on) in [(first, true), (second, false), (first, true)] {
    tab.click(switch)
    wait(500ms)
    for either in [first, second] {
      expect either.is_checked(switch) == is_on
      expect_supplies(either, 120, 3)
    }
  }
}
