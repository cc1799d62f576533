import test_tabs { wait }
import ./playing { begin_safely, card, click_each, goals, open_tank }

test "a reload keeps the game, down to the last move, and pauses it" with test_tabs {
  tab = open_tank()
  begin_safely(tab)
  wait(20s)
  tab.click("Keep Pip's size 3 shell")
  tab.reload()
  wait(5s)
  expect card(tab, "Pip") == ["Size 4", "Soft, and safe in the coconut", "Hard in 14 s"]
  expect goals(tab)[3] == "1 of 2 shells kept"
  tab.click("Paused. Carry on")
  wait(1s)
  expect card(tab, "Pip")[2] == "Hard in 13 s"
}

test "only the tab that was used last runs the clock" with test_tabs {
  set_time_limit(2m)
  first = open_tank()
  first.click("Begin")
  wait(4s)
  second = open_tank()
  second.click("Play")
  wait(10s)
  expect first.is_visible("Paused. Carry on") and second.is_visible("Pause")
  expect card(first, "Pip")[2] == card(second, "Pip")[2]
  first.click("Feed Bruno")
  wait(1s)
  expect second.is_visible("Paused. Carry on") and card(second, "Bruno") == card(first, "Bruno")
}

test "Play takes the clock from a tab that's partway to its next save" with test_tabs {
  (first, second) = (open_tank(), open_tank())
  first.click("Begin")
  wait(1500ms)
  second.click("Play")
  wait(2s)
  expect first.is_visible("Paused. Carry on") and second.is_visible("Pause")
}

// The first tab has saved no tick after half a second, and is between two saves after 1.5.
test "whatever the keeper does in a second tab, and whenever, that tab has the game"
    with test_tabs {
  set_time_limit(2m)
  (presses, starts_clock): (List<Text>, Bool) =
    each((["Play"], true), (["Add cuttlebone"], false), (["Tanks", "Two Lodgers"], false))

  (first, second) = (open_tank(), open_tank())
  first.click("Begin")
  wait(each(500ms, 1500ms))
  click_each(second, presses)
  if second.is_visible("Start Two Lodgers") { second.click("Start Two Lodgers") }
  wait(2s)
  expect first.is_visible("Play") and second.is_visible("Pause") == starts_clock

  if starts_clock { second.click("Pause") }
  wait(500ms)
  expect card(first, "Pip") == card(second, "Pip")
}

test "the tank waits while its tab is hidden" with test_tabs {
  tab = open_tank()
  tab.click("Begin")
  wait(10s)
  tab.hide()
  wait(10m)
  tab.show()
  wait(2s)
  expect card(tab, "Pip")[2] == "46% full · sheds in 88 s"
}
