import test_tabs { BrowserTab, css, wait }
import ./playing {
  bars, card, click_each, lanes, left_alone, open_game, open_on_phone, open_tank, tab_to_and_press,
  timeline_verdict,
}
import ./rules/body { Body }
import ./rules/fixtures { game_of, tank_of }

with test_tabs

const real = "The next minute"

fn heading(tab: BrowserTab) -> Text { tab.texts(css(".timeline h2")).join("") }
fn what_if(name: Str) -> Text { "What if? Feed {name}" }

test "trying a meal changes the timeline and nothing else, until it's pressed again" {
  tab = open_tank()
  before = (card(tab, "Pip"), tab.texts(css(".advice")), tab.bounding_box(what_if("Pip")))
  tab.click(what_if("Pip"))
  expect heading(tab) == "If Pip is fed now"
    and tab.attribute(what_if("Pip"), "aria-pressed") == "true"
  expect lanes(tab) == ["Sheds in 60 s, in the open", "No molt this minute"]
  expect (card(tab, "Pip"), tab.texts(css(".advice")), tab.bounding_box(what_if("Pip"))) == before
  expect tab.stored(:local, "game") is none
  tab.click(what_if("Pip"))
  expect heading(tab) == real and lanes(tab)[0] == "No molt this minute"
  expect not tab.is_visible("Give the meal")
}

fn try_feeding_bruno() -> BrowserTab {
  tab = open_game(left_alone(:lodgers, until: 60))
  saved = tab.stored(:local, "game")
  expect tab.is_disabled(what_if("Pip"))
  tab.click(what_if("Bruno"))
  expect heading(tab) == "If Bruno is fed now"
    and timeline_verdict(tab) == "No claw is lost this minute"
  expect lanes(tab)[0] == "Sheds in 40 s, in the open" and tab.stored(:local, "game") == saved
  tab
}

test "a meal that's given from the timeline does what it promised" {
  set_time_limit(2m)
  tab = try_feeding_bruno()
  promised = (timeline_verdict(tab), lanes(tab), bars(tab, 0))
  tab.click("Give the meal")
  expect heading(tab) == real
  expect (timeline_verdict(tab), lanes(tab), bars(tab, 0) + ["outline 40-60"]) == promised
  click_each(tab, ["Fast forward", "Play"])
  wait(14s)
  expect card(tab, "Pip")[1] == "Soft, and in the open!"
  wait(19s)
  expect card(tab, "Pip")[0] == "Size 4" and card(tab, "Pip")[2].contains("% full")
  expect tab.is_visible("No claws lost")
}

test "a reload forgets the meal that was tried" {
  tab = try_feeding_bruno()
  tab.reload()
  expect heading(tab) == real and timeline_verdict(tab) == "Pip loses a claw in 46 s"
}

test "the real bar stays as an outline, which a screen reader is told of" {
  tab = open_game(left_alone(:lodgers, until: 45))
  tab.click(what_if("Pip"))
  expect bars(tab, 0).last() == "outline 55-60" and lanes(tab)[0].starts_with("Sheds in 15 s")
  expect tab.name_of(css(".timeline li:first-child [role=img]"))
    .ends_with("If not fed: Soft from 55 s to 75 s, in the open.")
}

test "one is on at a time, and it follows other moves and the clock" {
  tab = open_tank()
  for name in ["Bruno", "Pip"] { tab.click(what_if(name)) }
  expect tab.count(css(".timeline [aria-pressed=true]")) == 1
  click_each(tab, ["Widen cave 2", "Widen cave 1", "Add cuttlebone"])
  expect heading(tab) == "If Pip is fed now"
    and lanes(tab)[0] == "Sheds in 40 s, safe in the coconut"
  tab.click("Begin")
  wait(5s)
  expect heading(tab) == "If Pip is fed now"
    and lanes(tab)[0] == "Sheds in 35 s, safe in the coconut"
}

test "it goes off when anyone is fed by hand, but not when a meal is refused" {
  tab = open_tank()
  for feed in 0..2 {
    tab.click(what_if("Pip"))
    if feed == 0 { tab.click("Feed Bruno") } else { playing.click_in_tank(tab, 800, 590) }
    expect heading(tab) == real
  }

  tab.click(what_if("Pip"))
  tab.press("2")
  expect tab.is_visible("Bruno is still digesting.") and heading(tab) == "If Pip is fed now"
}

test "it goes off when a tank is started, even one with fewer crayfish" {
  tab = open_tank()
  click_each(tab, ["Tanks", "The Brood", what_if("Ghost"), "Tanks", "Two Lodgers"])
  expect heading(tab) == real and lanes(tab).size == 2
}

test "it goes off when another tab makes a move, and looking takes no clock from another tab" {
  (first, second) = (open_tank(), open_tank())
  first.click(what_if("Pip"))
  expect heading(second) == real
  second.click("Add cuttlebone")
  wait(500ms)
  expect heading(first) == real
  second.click("Begin")
  wait(500ms)
  first.click(what_if("Pip"))
  expect second.is_visible("Pause")
}

// The pellet fills a belly that has one meal in it, which has room again eight seconds later.
test "it goes off when the crayfish can't eat, and stays off when it can again" {
  var game = game_of(tank_of([Body(2, 0)], [:teacup]))
  expect game.make(:feed(0)) and game.make(:drop_pellet(game.aquarium.tank.crayfish[0].spot))
  tab = open_game(game)
  click_each(tab, [what_if("A"), "Begin"])
  wait(1s)
  expect heading(tab) == "If A is fed now"
  wait(2s)
  expect heading(tab) == real and tab.is_disabled(what_if("A"))
  wait(8s)
  expect heading(tab) == real and tab.is_enabled(what_if("A"))
}

test "a meal can be tried and given by keyboard, and the focus stays in the timeline" {
  tab = open_tank()
  tab_to_and_press(tab, what_if("Pip"))
  tab.press("shift+tab")
  expect tab.is_focused("Give the meal")
  tab.press("space")
  expect card(tab, "Pip")[2] == "40% full · sheds in 60 s" and tab.is_focused(css(".timeline"))
}

test "a meal can be tried and given by touch, and nothing moves under the finger" {
  tab = open_on_phone(left_alone(:one_cave, until: 1))
  height = tab.bounding_box(css(".timeline")).height
  tab.tap(what_if("Clementine"))
  expect heading(tab) == "If Clementine is fed now" and not tab.overflows_horizontally(css("html"))
  expect tab.bounding_box(css(".timeline")).height == height
  tab.tap("Give the meal")
  expect heading(tab) == real and card(tab, "Clementine")[2] == "0% full · sheds in 159 s"
}
