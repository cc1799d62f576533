import test_tabs { css }
import ../playing { card, left_alone, open_game }

with test_tabs

test "the diary has a molt and the claw that it gave back, with the latest first" {
  tab = open_game(left_alone(:lefty, until: 130))
  expect card(tab, "Lefty")[0] == "Size 3 · claw back in 2 molts"
  expect tab.texts(css(".diary span"))
    == ["Part of Lefty's claw grew back.", "Lefty shed in the open, and is now size 3."]
}

test "the diary says each time that someone comes to the top of the pecking order" {
  tab = open_game(left_alone(:lefty, until: 195))
  expect tab.texts(css(".diary span")).filter(entry => entry.contains("pecking order"))
    == ["Duchess is now top of the pecking order.", "Lefty is now top of the pecking order."]
}
