import test_tabs { css, wait }
import ../playing { bars, card, lanes, left_alone, open_game, timeline_verdict }
import ../rules/fixtures { run_to }
import ../rules/game { Game }
import ../rules/keepers

with test_tabs

const no_molt = "No molt this minute"
const no_loss = "No claw is lost this minute"

test "a molt comes onto the timeline when it's exactly a minute away" {
  (ticks, line, on_card) = each(
    (0, no_molt, "40% full · sheds in 100 s"),
    (399, no_molt, "59% full · sheds in 61 s"),
    (400, "Sheds in 60 s, in the open", "60% full · sheds in 60 s"),
  )

  var game = Game(:lodgers)
  for _ in 0..ticks { _ = game.tick() }
  tab = open_game(game)
  expect lanes(tab) == [line, no_molt] and timeline_verdict(tab) == no_loss
  expect card(tab, "Pip")[2] == on_card
  expect tab.count(css(".track .in-open")) == if ticks == 400 { 1 } else { 0 }
}

test "a claw that will be lost is foretold, and then is lost at that time" {
  set_time_limit(2m)
  tab = open_game(left_alone(:lodgers, until: 60))
  expect timeline_verdict(tab) == "Pip loses a claw in 46 s"
  expect lanes(tab) == ["Sheds in 40 s, in the open, and loses a claw", no_molt]
  tab.click("Play")
  wait(45s)
  expect timeline_verdict(tab) == "Pip loses a claw in 1 s" and tab.is_visible("No claws lost")
  wait(1s)
  expect timeline_verdict(tab) == no_loss and tab.is_visible("1 claw lost")
  expect lanes(tab)[0] == "Hard in 14 s, in the open"
}

test "a wider doorway shows at once, with the crawl into the cave" {
  set_time_limit(2m)
  tab = open_game(left_alone(:lodgers, until: 100))
  expect timeline_verdict(tab) == "Pip loses a claw in 6 s"
  expect lanes(tab)[0] == "Hard in 20 s, in the open, and loses a claw"
  tab.click("Widen cave 1")
  expect timeline_verdict(tab) == no_loss and lanes(tab)[0] == "Hard in 20 s, in the open"
  expect bars(tab, 0) == ["open 0-4", "cave 4-20"]
  tab.click("Play")
  wait(5s)
  expect lanes(tab)[0] == "Hard in 15 s, safe in the coconut" and bars(tab, 0) == ["cave 0-15"]
}

test "the timeline follows a cave as it changes hands" {
  var game = Game(:one_cave)
  expect game.make(:add_cuttlebone) and game.make(:add_cuttlebone) and game.make(:feed(0))
  run_to(edit game, 90)
  tab = open_game(game)
  expect timeline_verdict(tab) == "Button loses a claw in 45 s"
  expect lanes(tab) == [
    "Sheds in 10 s, safe in the hollow log",
    "Sheds in 45 s, safe in the hollow log",
    "Sheds in 40 s, in the open, and loses a claw",
  ]

  expect card(tab, "Clementine")[2] == "45% full · sheds in 45 s"
}

test "a card doesn't promise a molt within the minute that the timeline doesn't have" {
  tab = open_game(Game(:soft_water))
  tab.click("Feed Chalk")
  expect card(tab, "Chalk")[2] == "30% full · sheds in over 60 s"
  tab.click("Feed Chalk")
  expect lanes(tab)[0] == no_molt and card(tab, "Chalk")[2] == "30% full · sheds in over 60 s"
  expect card(tab, "Rust")[2] == "0% full · sheds in 200 s"
}

test "the timeline counts the minerals of a shell that will be eaten" {
  tab = open_game(left_alone(:lefty, until: 135))
  expect timeline_verdict(tab) == "Moss loses a claw in 56 s"
  expect lanes(tab)[1] == "Sheds in 23 s, safe in the flowerpot"
  expect card(tab, "Duchess")[2].ends_with("short of minerals")
  if each(true, false) {
    tab.click("Keep Lefty's size 2 shell")
    expect lanes(tab)[1..] == [no_molt, no_molt]
  } else {
    tab.click("Leave Lefty's size 2 shell")
    expect lanes(tab)[1] == "Sheds in 18 s, safe in the flowerpot"
    expect timeline_verdict(tab) == "Moss loses a claw in 52 s"
  }
}

test "each crayfish that loses a claw has a bar and a mark, and the first is named" {
  tab = open_game(left_alone(:brood, until: 140))
  expect timeline_verdict(tab) == "Moe loses a claw in 37 s"
  expect tab.texts(css(".timeline li b")) == tab.texts(css("article h3"))
  expect lanes(tab) == [
    no_molt,
    no_molt,
    no_molt,
    "Sheds in 30 s, in the open, and loses a claw",
    "Sheds in 40 s, in the open, and loses a claw",
  ]

  expect List.filled_by(5, who => bars(tab, who))
    == [[], [], [], ["open 30-50", "claw 37"], ["open 40-59", "cave 59-60", "claw 45"]]
}

test "the grown have nothing ahead of them" {
  tab = open_game(keepers.play(:lodgers, :careful))
  expect lanes(tab) == ["Fully grown", "Fully grown"] and timeline_verdict(tab) == no_loss
}

test "a screen reader can read the bars, and hears no countdown" {
  tab = open_game(left_alone(:lodgers, until: 100))
  track = css(".timeline li:first-child [role=img]")
  expect tab.name_of(track) == "Soft from now to 20 s, in the open. Loses a claw at 6 s."
  tab.click("Widen cave 1")
  expect tab.name_of(track) == "Soft from now to 20 s, in the open, and in the coconut from 4 s."
  spoken = ":is([aria-live], [role=status], [role=alert], [role=timer], [role=log])"
  expect tab.count(css("{spoken}.advice")) == 1
  expect tab.count(css("{spoken}.timeline, {spoken} .timeline, .timeline {spoken}")) == 0
}
