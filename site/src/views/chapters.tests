import json
import test_tabs { BrowserTab, css, wait }
import ../playing { card, click_each, goals, open_tank, raise_the_lodgers, result_stars, stars_for }
import ../rules/body { Body }
import ../rules/fixtures { game_of, tank_of }

with test_tabs

test "a finished chapter shows its stars, and leads on to the next" {
  set_time_limit(2m)
  tab = open_tank()
  raise_the_lodgers(tab, keeps_shells: true)
  expect tab.is_visible("All grown, on day 3")
  expect result_stars(tab) == ["Won:", "Won:", "Won:"]
  expect goals(tab) == ["2 of 2 grown", "No claws lost", "Day 3 of 5", "3 shells kept"]
  expect tab.has_text(css(".advice"), "Everyone is grown.")
  tab.click("Next: Lefty")
  expect card(tab, "Lefty")[0] == "Size 2 · claw back in 3 molts" and tab.is_visible("Begin")
  expect tab.texts(css(".pecking li")) == ["Duchess", "Moss", "Lefty"]
  expect goals(tab) == ["0 of 3 grown", "No claws lost", "Day 1 of 7", "0 of 4 shells kept"]
  tab.reload()
  tab.click("Tanks")
  expect stars_for(tab, "Two Lodgers") == "3 of 3 stars"
    and stars_for(tab, "Lefty") == "0 of 3 stars"
}

test "a worse try doesn't take away a chapter's stars" {
  set_time_limit(2m)
  tab = open_tank()
  tab.store(:local, "medals", `{"best":[["lodgers",3]]}`)
  raise_the_lodgers(tab, keeps_shells: false)
  expect result_stars(tab) == ["Won:", "Won:", "Missed:"]
  tab.click("Tanks")
  expect stars_for(tab, "Two Lodgers") == "3 of 3 stars"
}

// The tank's one crayfish is grown already, so the first tick wins two stars.
fn finish_while_storage_is_full() -> BrowserTab {
  tab = open_tank()
  tab.store(:local, "game", json.encode(game_of(tank_of([Body(5, 0)], [:pipe]))))
  tab.set_storage_full(true)
  tab.click("Begin")
  wait(1s)
  expect result_stars(tab) == ["Won:", "Won:", "Missed:"]
  expect tab.stored(:local, "medals") is none
  tab
}

test "stars that were won while storage was full are saved when there's room" {
  tab = finish_while_storage_is_full()
  tab.set_storage_full(false)
  wait(2s)
  tab.reload()
  expect tab.is_visible("All grown, on day 1")
  tab.click("Tanks")
  expect stars_for(tab, "Two Lodgers") == "2 of 3 stars"
}

// One of each thing that the page keeps in the browser.
fn all_that_is_kept(tab: BrowserTab) -> (List<Text>, Text?, Text?, Bool) {
  tab.click("Tanks")
  stars = stars_for(tab, "Two Lodgers")
  has_cabinet = tab.is_visible("Cabinet of Two Lodgers")
  tab.click("Back to the tank")
  (tab.texts(css("hgroup p, .water b")), stars, tab.attribute("Sound", "aria-pressed"), has_cabinet)
}

test "a move that's saved takes with it all that couldn't be saved before" {
  tab = finish_while_storage_is_full()
  click_each(tab, [each("Sound", "Next: Lefty", "Try again"), "Widen cave 1"])
  tab.set_storage_full(false)
  tab.click("Narrow cave 1")
  before = all_that_is_kept(tab)
  tab.reload()
  expect all_that_is_kept(tab) == before and before.1 == "2 of 3 stars" and before.3
}

test "the clock waits for the list of tanks, and leaving a game has to be confirmed" {
  tab = open_tank()
  tab.click("Begin")
  wait(10s)
  tab.click("Tanks")
  tab.click("The Brood")
  wait(60s)
  tab.click("Cancel")
  tab.click("Back to the tank")
  expect card(tab, "Pip")[2] == "45% full · sheds in 90 s"
  tab.click("Tanks")
  tab.click("The Brood")
  tab.click("Start The Brood")
  expect tab.texts(css("article h3")) == ["Eeny", "Meeny", "Miny", "Moe", "Ghost"]
  expect tab.texts(css("figcaption")) == ["Eeny", "Meeny", "Miny", "Moe", "Ghost"]
  expect tab.is_visible("Begin") and not tab.is_visible("Choose a tank")
}
