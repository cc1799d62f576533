import test_tabs { css, wait }
import ../playing { card, goals, open_tank, raise_the_lodgers, result_stars, stars_for }

with test_tabs

test "a finished chapter shows its stars, and leads on to the next" {
  set_time_limit(2m)
  tab = open_tank()
  raise_the_lodgers(tab, keeps_shells: true)
  expect tab.is_visible("All grown, on day 3")
  expect result_stars(tab) == ["Won:", "Won:", "Won:"]
  expect goals(tab) == ["2 of 2 grown", "No claws lost", "Day 3 of 5", "3 shells kept"]
  expect tab.has_text(css(".advice"), "Everyone is grown.")
  tab.click("Next: Lefty")
  expect card(tab, "Lefty")[0] == "Size 2 · claw back in 3 molts" and tab.is_visible("Begin")
  expect tab.texts(css(".pecking li")) == ["Duchess", "Moss", "Lefty"]
  expect goals(tab) == ["0 of 3 grown", "No claws lost", "Day 1 of 7", "0 of 4 shells kept"]
  tab.reload()
  tab.click("Tanks")
  expect stars_for(tab, "Two Lodgers") == "3 of 3 stars"
    and stars_for(tab, "Lefty") == "0 of 3 stars"
}

test "a worse try doesn't take away a chapter's stars" {
  set_time_limit(2m)
  tab = open_tank()
  tab.store(:local, "medals", `{"best":[["lodgers",3]]}`)
  raise_the_lodgers(tab, keeps_shells: false)
  expect result_stars(tab) == ["Won:", "Won:", "Missed:"]
  tab.click("Tanks")
  expect stars_for(tab, "Two Lodgers") == "3 of 3 stars"
}

test "the clock waits for the list of tanks, and leaving a game has to be confirmed" {
  tab = open_tank()
  tab.click("Begin")
  wait(10s)
  tab.click("Tanks")
  tab.click("The Brood")
  wait(60s)
  tab.click("Cancel")
  tab.click("Back to the tank")
  expect card(tab, "Pip")[2] == "45% full · sheds in 90 s"
  tab.click("Tanks")
  tab.click("The Brood")
  tab.click("Start The Brood")
  expect tab.texts(css("article h3")) == ["Eeny", "Meeny", "Miny", "Moe", "Ghost"]
  expect tab.texts(css("figcaption")) == ["Eeny", "Meeny", "Miny", "Moe", "Ghost"]
  expect tab.is_visible("Begin") and not tab.is_visible("Choose a tank")
}
