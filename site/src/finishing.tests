// The calendar stops when the last crayfish is grown, and the result waits for the last shell.
import test_tabs { BrowserTab, css, wait }
import ./playing { click_each, goals, open_game, open_tank, result_stars, saved_game }
import ./rules/keepers { about_to_finish, nearly_raise_the_lodgers }

with test_tabs

// An earlier version saved this on day 6. Both were grown on day 5, one shell was kept on day 6,
// and Bruno's is still lying there.
const waiting_game: [u8] = embed "golden/lodgers_waiting.json"

// And this one had finished on day 6, with one shell kept, though both were grown on day 5.
pub const finished_game: [u8] = embed "golden/lodgers_finished.json"

fn latest_entry(tab: BrowserTab) -> List<Text> { tab.texts(css(".diary li :is(small, span)"))[..2] }

test "a shell that lies about until the next morning doesn't cost the star for time" {
  tab = open_game(nearly_raise_the_lodgers(keeps_shell: false))
  tab.click("Play")
  wait(6s)
  if each(false, true) {
    tab.reload()
    expect goals(tab)[2] == "Day 5 of 5"
    tab.click("Play")
  }

  expect goals(tab) == ["2 of 2 grown", "No claws lost", "Day 5 of 5", "0 of 2 shells kept"]
  expect result_stars(tab).is_empty()
  wait(2s)
  expect tab.is_visible("All grown, on day 5") and result_stars(tab) == ["Won:", "Won:", "Missed:"]
  expect latest_entry(tab) == ["Day 5", "Pip ate Pip's size 4 shell, which gave back 40 minerals."]
}

test "a shell that's kept during the wait counts for its star, on that day or the next" {
  tab = open_game(nearly_raise_the_lodgers(keeps_shell: true))
  tab.click("Play")
  wait(each(2s, 6s))
  tab.click("Keep Pip's size 4 shell")
  wait(1s)
  expect tab.is_visible("All grown, on day 5") and result_stars(tab) == ["Won:", "Won:", "Won:"]
}

test "a game that an earlier version saved during the wait gets the right day" {
  tab = open_tank()
  tab.store(:local, "game", waiting_game.utf8_lossy(), is_heard: false)
  tab.reload()
  expect goals(tab) == ["2 of 2 grown", "No claws lost", "Day 5 of 5", "1 of 2 shells kept"]
  expect latest_entry(tab) == ["Day 5", "You kept Pip's size 4 shell."]
  tab.click("Keep Bruno's size 4 shell")
  tab.click("Play")
  wait(1s)
  expect tab.is_visible("All grown, on day 5") and result_stars(tab) == ["Won:", "Won:", "Won:"]
}

test "a game that an earlier version finished keeps its day" {
  tab = open_tank()
  tab.store(:local, "game", finished_game.utf8_lossy(), is_heard: false)
  tab.reload()
  tab.click("Play")
  wait(2s)
  expect tab.is_visible("All grown, on day 6")
    and result_stars(tab) == ["Won:", "Missed:", "Missed:"]
  expect goals(tab)[2] == "Day 6, 1 over" and latest_entry(tab)[0] == "Day 6"
}

test "the last tank's result ends fast forward but not the clock, and leads to the list" {
  tab = open_tank()
  tab.store(:local, "game", about_to_finish(:brood))
  click_each(tab, ["Fast forward", "Play"])
  expect tab.attribute("Fast forward", "aria-pressed") == "true"
  wait(500ms)
  expect tab.texts(css(".notice button")) == ["Try again", "See all your stars"]
  expect tab.attribute("Fast forward", "aria-pressed") == "false" and tab.is_visible("Pause")

  wait(1s)
  ticks = saved_game(tab).aquarium.tank.ticks
  wait(2s)
  expect saved_game(tab).aquarium.tank.ticks == ticks + 20

  tab.click("See all your stars")
  expect tab.is_visible("Choose a tank")
}
