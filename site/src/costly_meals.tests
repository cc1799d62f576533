// A meal that would cost someone a claw.
import test_tabs { BrowserTab, css }
import ./playing { card, lanes, left_alone, open_game, timeline_verdict }
import ./rules/fixtures { run_to }
import ./rules/game { Game }

with test_tabs

fn warning_on(tab: BrowserTab, name: Str) -> List<Text> {
  tab.texts(css("article[aria-label={name}] .meal-warning"))
}

fn lefty_at_80() -> Game {
  var game = Game(:lefty)
  expect game.make(:add_cuttlebone) and game.make(:add_cuttlebone)
  run_to(edit game, 80)
  game
}

test "a card warns of a meal that would cost the eater a claw, and no Feed button moves for it" {
  tab = open_game(left_alone(:lodgers, until: 20))
  expect warning_on(tab, "Pip") == ["A meal now costs Pip a claw"]
  expect warning_on(tab, "Bruno").is_empty()
  button = tab.bounding_box("Feed Bruno")
  tab.click("Widen cave 1")
  tab.click("Widen cave 2")
  expect warning_on(tab, "Pip").is_empty() and tab.bounding_box("Feed Bruno") == button
}

test "a meal that would cost another a claw isn't advised, and can still be given" {
  tab = open_game(lefty_at_80())
  advice: List<Text> = ["Moss needs room to molt. Use − and + to set the left cave to 3."]
  expect timeline_verdict(tab) == "No claw is lost this minute"
    and tab.texts(css(".advice")) == advice
  expect warning_on(tab, "Duchess") == ["A meal now costs Lefty a claw"]
  on_card = card(tab, "Duchess")

  tab.click("What if? Feed Duchess")
  expect lanes(tab)[1] == "Sheds in 7 s, safe in the flowerpot"
  expect timeline_verdict(tab) == "Lefty loses a claw in 57 s"
  expect tab.texts(css(".advice")) == advice and card(tab, "Duchess") == on_card

  tab.click("Feed Duchess")
  expect timeline_verdict(tab) == "Lefty loses a claw in 57 s"
  expect card(tab, "Duchess")[2].ends_with("sheds in 7 s")
}
