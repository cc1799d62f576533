// The example in README.md, step by step. If this changes, so must that.
import test_tabs { css, wait }
import ./playing { card, click_each, goals, lanes, open_tank }

test "the README's first safe molt goes just as it's shown" with test_tabs {
  set_time_limit(2m)
  tab = open_tank()
  expect card(tab, "Pip")[..2] == ["Size 3", "The teacup will be a size too tight"]
  expect tab.texts(css(".advice"))
    == ["Pip needs room to molt. Use − and + to set the left cave to 4."]

  tab.click("Widen cave 1")
  expect card(tab, "Pip")[1] == "Room to molt in the coconut"

  click_each(tab, ["Feed Pip", "Feed Pip"])
  expect lanes(tab)[0] == "Sheds in 14 s, safe in the coconut"

  tab.click("Begin")
  wait(14s)
  expect card(tab, "Pip")[..2] == ["Size 4", "Soft, and safe in the coconut"]

  tab.click("Keep Pip's size 3 shell")
  expect goals(tab)[3] == "1 of 2 shells kept"

  wait(20s)
  expect tab.texts(css(".diary span")).has("Pip's new shell hardened.")
  expect goals(tab)[1] == "No claws lost"
}
