import test_tabs { BrowserTab, css, wait }
import ../playing { open_tank }
import ../rules/body { Body }
import ../rules/cave { Den }
import ../rules/fixtures { tank_of }
import ../rules/pecking

fn advice_for(bodies: [Body], dens: [Den], water: Size = 500, cuttlebones: Size = 0) -> Text {
  var tank = tank_of(bodies, dens, water)
  pecking.choose_homes(edit tank)
  advice_on(concern.chief_concern(tank), tank, cuttlebones)
}

test "the advice says how to get a cave away from a rival" {
  expect advice_for([Body(4, 1400), Body(2, 1700)], [:flowerpot])
    == "B needs a doorway of just 3, which A is too big to get through."

  expect advice_for([Body(3, 1400), Body(2, 1700)], [:coconut]).starts_with("A outranks B")
}

test "a molt that's far off is mentioned only when there's nothing else to do" {
  expect advice_for([Body(3, 0), Body(2, 1500)], [:coconut]).starts_with("A has a cave with room")
  expect advice_for([Body(3, 0), Body(2, 1600)], [:coconut]).starts_with("A outranks B")
}

test "cuttlebone is suggested only if there's some left" {
  expect advice_for([Body(3, 900)], [:coconut], water: 39, cuttlebones: 1)
    .ends_with("Add a cuttlebone.")
  expect advice_for([Body(3, 900)], [:coconut], water: 39).ends_with("each morning.")
  expect advice_for([Body(3, 1400)], [:coconut], water: 40) == "All is well. Watch the seams."
}

fn advice(tab: BrowserTab) -> Text { tab.texts(css(".advice")).join("") }

test "following the advice saves a crayfish that has outgrown its cave" with test_tabs {
  tab = open_tank()
  expect advice(tab).starts_with("Pip will be size 4 after its molt. Widen a doorway to 4")
  for target in ["Feed Pip", "Feed Pip", "Begin"] { tab.click(target) }
  wait(22s)
  expect advice(tab)
    .starts_with("Pip is soft in the open! Give it an empty cave with a doorway of 4")
  tab.click("Widen cave 1")
  wait(5s)
  expect advice(tab).starts_with("Pip's size 3 shell is lying on the gravel.")
  wait(15s)
  expect tab.is_visible("No claws lost")
}
