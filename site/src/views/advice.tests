// The line on the page. The other advice_*.tests try many more tanks without it.
import json
import test_tabs { BrowserTab, css, wait }
import ../playing { card, click_each, click_in_tank, lanes, left_alone, open_game, open_tank }
import ../rules/body { Body }
import ../rules/cave { Cave }
import ../rules/chapter { Chapter }
import ../rules/crayfish { Crayfish }
import ../rules/fixtures { game_of, run_to, switched_on }
import ../rules/game { Game }
import ../rules/outlook
import ./advice_lines { for_pellets }

with test_tabs

fn advice(tab: BrowserTab) -> Text { tab.texts(css(".advice")).join("") }

test "following the advice saves a crayfish that has outgrown its cave" {
  tab = open_tank()
  expect advice(tab) == "Pip needs room to molt. Use − and + to set the left cave to 4."
  click_each(tab, ["Narrow cave 2", "Feed Pip", "Feed Pip", "Begin"])
  wait(22s)
  expect advice(tab)
    .starts_with("Pip is soft in the open! Give it an empty cave with a doorway of 4")
  tab.click("Widen cave 1")
  wait(5s)
  expect advice(tab).starts_with("Pip's size 3 shell is lying on the gravel.")
  wait(15s)
  expect tab.is_visible("No claws lost")
}

fn open_chapter(title: Str, fed_twice: [Str]) -> BrowserTab {
  tab = open_tank()
  click_each(tab, ["Tanks", title])
  for name in fed_twice { click_each(tab, ["Feed {name}", "Feed {name}"]) }
  tab
}

fn has_room(tab: BrowserTab, name: Str) -> Bool { card(tab, name)[1].starts_with("Room to molt") }

test "the advice names the cave to change, and the doorway to set it to" {
  tab = open_tank()
  expect advice(tab) == "Pip needs room to molt. Use − and + to set the left cave to 4."
  tab.click("Widen cave 1")
  expect has_room(tab, "Pip")
}

test "the advice changes two caves where a rival would take the one" {
  tab = open_tank()
  click_each(tab, ["Narrow cave 1", "Narrow cave 2", "Narrow cave 2"])
  expect advice(tab)
    == "Pip needs room to molt. Use − and + to set the left cave to 4 and the right cave to 4."
  click_each(tab, ["Widen cave 1", "Widen cave 1", "Widen cave 2", "Widen cave 2"])
  expect has_room(tab, "Pip")
}

test "the advice passes over a crayfish that no change helps" {
  tab = open_chapter("Lefty", fed_twice: ["Duchess"])
  expect advice(tab) == "Moss needs room to molt. Use − and + to set the left cave to 3."
  tab.click("Widen cave 1")
  expect has_room(tab, "Moss") and has_room(tab, "Duchess")
}

test "the advice asks for no doorway that a stronger crayfish would take" {
  one_cave = open_chapter("The Only Cave", fed_twice: ["Goliath", "Clementine"])
  expect advice(one_cave) == "No doorway will help Clementine yet, so don't feed it."
  one_cave.close()
  brood = open_chapter("The Brood", fed_twice: ["Eeny", "Meeny", "Miny"])
  expect advice(brood) == "No doorway will help Moe yet, so don't feed it."
}

test "the only cave goes to whoever is fuller, and is left alone while it's soft" {
  tab = open_chapter("The Only Cave", fed_twice: ["Goliath"])
  expect advice(tab) == "No doorway will help Button yet, so don't feed it."

  click_each(tab, ["Feed Button", "Feed Button"])
  expect advice(tab)
    == "Button needs room to molt. Use − and + to set the cave to 2. Goliath will lose its room."
  for _ in 0..4 { tab.click("Narrow cave 1") }
  expect has_room(tab, "Button") and not has_room(tab, "Goliath")

  click_each(tab, ["Add cuttlebone", "Begin"])
  wait(25s)
  click_each(tab, ["Pause", "Keep Button's size 1 shell"])
  expect tab.is_visible("Button is soft inside")
  expect advice(tab) == "No doorway will help Goliath yet, so don't feed it."
}

test "the longest advice on doorways fits the space that's kept for it on a phone" {
  tab = open_tank()
  tab.resize(360, 740)
  kept = tab.bounding_box(css(".advice")).height

  brood = Chapter.brood.aquarium().tank
  bodies = [Body(2, 0), Body(2, 0), Body(3, 0), Body(5, 0), Body(1, 1700)]
  crayfish = List.filled_by(5, who => Crayfish { ..brood.crayfish[who], body: bodies[who] })
  caves = brood.caves.map(cave => Cave { ..cave, den: :coconut })
  game = game_of(Tank(crayfish, caves, 100), chapter: :brood)
  tab.store(:local, "game", json.encode(game))
  wait(1s)
  expect advice(tab)
    == "Ghost needs room to molt. Set the left cave to 2, the middle cave to 2 and the right cave to 2. Eeny, Meeny and Miny will lose their room."
  expect tab.bounding_box(css(".advice")).height == kept
  expect not tab.overflows_horizontally(css("html"))
}

const for_button = "Button needs room to molt. Use − and + to set the cave to 2."
const for_goliath = "Goliath needs room to molt. Use − and + to set the cave to 5."

// Starts on the change that's asked for Button, which takes the only cave from 6 to 2.
fn narrow_for_button(down_to: Int) -> BrowserTab {
  tab = open_chapter("The Only Cave", fed_twice: ["Goliath"])
  tab.click("Feed Button")
  expect advice(tab) == "{for_button} Goliath will lose its room."
  for _ in down_to..6 { tab.click("Narrow cave 1") }
  tab
}

test "the advice sees a change through, and warns only of what's still to lose" {
  tab = narrow_for_button(down_to: 5)
  expect advice(tab) == "{for_button} Goliath will lose its room."
  for _ in 0..2 {
    tab.click("Narrow cave 1")
    expect advice(tab) == for_button
  }

  tab.click("Narrow cave 1")
  expect advice(tab) == "Button has a cave with room to molt in, so this is a good time for a meal."
}

test "a double click is two presses on the way" {
  tab = narrow_for_button(down_to: 6)
  tab.double_click("Narrow cave 1")
  expect tab.texts(css(".doorway")) == ["4"] and advice(tab) == for_button
}

test "a press the other way makes the advice think afresh" {
  tab = narrow_for_button(down_to: 3)
  expect advice(tab) == for_button
  tab.click("Widen cave 1")
  expect advice(tab).starts_with(for_goliath)
}

test "a meal makes the advice think afresh, and a cuttlebone doesn't" {
  tab = narrow_for_button(down_to: 4)
  expect advice(tab) == for_button
  tab.click("Feed Clementine")
  expect advice(tab).starts_with(for_goliath)
  tab.close()

  again = narrow_for_button(down_to: 4)
  again.click("Add cuttlebone")
  expect advice(again) == for_button
}

test "the advice waits ten seconds for the next press" {
  tab = narrow_for_button(down_to: 4)
  tab.click("Begin")
  wait(5s)
  expect advice(tab) == for_button
  wait(7s)
  expect advice(tab).starts_with("There aren't enough minerals")
}

test "the caves of a change can be taken in either order" {
  (first, second, still_to_change) =
    each(("Widen cave 2", "Widen cave 1", "left"), ("Widen cave 1", "Widen cave 2", "right"))
  tab = open_tank()
  click_each(tab, ["Narrow cave 2", "Feed Bruno", "Feed Bruno"])
  expect advice(tab)
    == "Pip needs room to molt. Use − and + to set the left cave to 4 and the right cave to 4."
  tab.click(first)
  expect advice(tab)
    == "Pip needs room to molt. Use − and + to set the {still_to_change} cave to 4."
  tab.click(second)
  expect has_room(tab, "Pip")
}

test "starting a tank clears the change that was under way" {
  tab = narrow_for_button(down_to: 4)
  click_each(tab, ["Tanks", "Two Lodgers"])
  expect advice(tab) == "Pip needs room to molt. Use − and + to set the left cave to 4."
}

test "a refused meal is no meal, and nor is a pellet until it's eaten" {
  tab = narrow_for_button(down_to: 4)
  tab.press("1")
  expect tab.is_visible("Goliath is still digesting.")
  click_each(tab, ["Move cave 1 left", "Begin"])
  click_in_tank(tab, 760, 600)
  expect advice(tab) == for_button
  wait(5s)
  expect advice(tab).starts_with(for_goliath)
}

const for_minerals = "There aren't enough minerals for the next molt. Add a cuttlebone."

fn expect_cuttlebones_asked_for(tab: BrowserTab, count: Int) {
  for _ in 0..count {
    expect advice(tab) == for_minerals
    tab.click("Add cuttlebone")
  }
}

test "where no doorway will help, the advice first asks for the cuttlebone that's short" {
  tab = open_game(left_alone(:one_cave, until: 160))
  expect_cuttlebones_asked_for(tab, 2)
  expect advice(tab) == "No doorway will help Clementine yet, so don't feed it."
}

test "a doorway that will help still comes before a cuttlebone" {
  tab = open_game(left_alone(:soft_water, until: 180))
  expect advice(tab) == "Inky needs room to molt. Use − and + to set the right cave to 3."
  tab.click("Widen cave 2")
  expect_cuttlebones_asked_for(tab, 4)
  expect advice(tab) == "No doorway will help Rust yet, so don't feed it."
}

test "with no cuttlebone in stock, the advice still says that no doorway will help" {
  var game = switched_on(:soft_water)
  expect game.make(:swap_cave(1, :teacup)) and game.make(:feed(2)) and game.make(:feed(2))
  run_to(edit game, 85)
  expect outlook.mineral_shortfall(game.aquarium.tank) > 0 and game.aquarium.cuttlebones == 0
  expect advice(open_game(game)) == "No doorway will help Rust yet, so don't feed it."
}

test "with an empty cave there already, the alarm asks for pellets, and they save the claw" {
  tab = open_game(left_alone(:brood, until: 170))
  expect advice(tab) == "Moe {for_pellets}" and lanes(tab)[3].ends_with("loses a claw")
  for _ in 0..6 { tab.press("l") }
  expect not lanes(tab)[3].ends_with("loses a claw")
}

test "with someone soft in every cave, the alarm asks for pellets" {
  var game = switched_on(:one_cave)
  expect game.make(:feed(0)) and game.make(:feed(0))
  run_to(edit game, 130)
  tab = open_game(game)
  expect tab.is_visible("Clementine is soft inside") and advice(tab) == "Button {for_pellets}"
}

test "the alarm asks for a cave until it has been given one" {
  tab = open_game(left_alone(:lodgers, until: 100))
  expect advice(tab)
    == "Pip is soft in the open! Give it an empty cave with a doorway of 4 or more, or drop pellets to draw the others off."
  tab.click("Widen cave 1")
  expect advice(tab) == "Pip {for_pellets}"
}

test "a fresh shell comes before minerals, unless someone who lacks room is near its molt" {
  tab = open_game(left_alone(:one_cave, until: 152))
  expect advice(tab).starts_with("Button's size 1 shell is lying on the gravel.")

  var game = Game(:one_cave)
  expect game.make(:feed(1))
  run_to(edit game, 152)
  tab.store(:local, "game", json.encode(game))
  expect tab.texts(css(".shed :is(b, small)"))[..2]
    == ["Button, size 1", "10 minerals · food in 3 s"]
  expect_cuttlebones_asked_for(tab, 2)
  expect advice(tab) == "No doorway will help Clementine yet, so don't feed it."
}
