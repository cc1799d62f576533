import test_tabs { css, wait }
import ./playing { card, open_tank }

with test_tabs

test "the keys feed, add minerals and work the clock" {
  tab = open_tank()
  for key in ["2", "3", "c", "c", "f", "p"] { tab.press(key) }
  wait(10s)
  tab.press("p")
  wait(10s)
  expect card(tab, "Bruno")[2] == "40% full · sheds in 100 s"
  expect card(tab, "Pip")[2] == "55% full · sheds in 70 s"
  expect tab.texts(css(".water b")) == ["69"]
}

test "the keys drop pellets, each of which goes to whoever is nearest" {
  (key, pip, bruno) = each(("l", "67% full", "12% full"), ("r", "47% full", "32% full"))
  tab = open_tank()
  for it in [key, "p"] { tab.press(it) }
  wait(15s)
  expect card(tab, "Pip")[2].starts_with(pip) and card(tab, "Bruno")[2].starts_with(bruno)
}

test "a key that can't work says why" {
  tab = open_tank()
  for _ in 0..3 { tab.press("c") }
  expect tab.is_visible("The next cuttlebone comes in the morning.")
  expect tab.texts(css(".water b")) == ["110"]
}

test "the help holds the clock and the keys until it's closed" {
  tab = open_tank()
  tab.press("p")
  tab.press("?")
  expect tab.has_text(css("dialog"), "It sheds at 80% in a cave with room to grow, at 90% in one")
  tab.press("1")
  wait(10s)
  tab.press("escape")
  expect card(tab, "Pip")[2] == "40% full · sheds in 100 s"
  wait(10s)
  expect card(tab, "Pip")[2] == "45% full · sheds in 90 s"
}
