import test_tabs { BrowserTab, css, wait }
import ../playing {
  begin_safely, card, click_each, goals, has_doorway_at, open_on_phone, open_tank,
}
import ../rules/game { Game }

with test_tabs

fn caves(tab: BrowserTab) -> List<Text> { tab.texts(css(".cave :is(b, small, .doorway)")) }
fn shells(tab: BrowserTab) -> List<Text> { tab.texts(css(".shed :is(b, small)")) }
fn water(tab: BrowserTab) -> List<Text> { tab.texts(css(".water b")) }

test "changing a doorway changes who lives where, even before the clock starts" {
  tab = open_tank()
  expect caves(tab) == ["Teacup", "Pip's home", "3", "Coconut", "Bruno's home", "4"]
  tab.click("Narrow cave 1")
  expect caves(tab)[..3] == ["Clay pipe", "Vacant", "2"] and tab.is_disabled("Narrow cave 1")
  expect card(tab, "Pip")[1] == "No cave: Bruno has the one it needs"
  tab.click("Narrow cave 2")
  expect card(tab, "Bruno")[1] == "No cave: it needs a doorway of 5"
  for _ in 0..6 { tab.click("Widen cave 1") }
  expect caves(tab) == ["Grotto", "Bruno's home", "8", "Teacup", "Pip's home", "3"]
  expect card(tab, "Bruno")[1] == "Room to molt in the grotto" and tab.is_disabled("Widen cave 1")
}

test "where there are several caves, each row says which it is" {
  tab = open_tank()
  for (title, places) in [
    ("The Brood", "left middle right"), ("Lefty", "left right"), ("The Only Cave", ""),
  ] {
    tab.click("Tanks")
    tab.click(title)
    expect tab.texts(css(".cave .place")).join(" ") == places
  }
}

test "on a phone, no den's name makes its row taller or pushes a button off" {
  // A touch screen has larger buttons, which leave less room for the words.
  tab = open_on_phone(Game(:lodgers))
  height = tab.bounding_boxes(css(".cave"))[0].height
  click_each(tab, ["Tanks", "The Brood", "Narrow cave 2"])
  for doorway in 2..=8 {
    name = tab.bounding_boxes(css(".cave b"))[1]
    expect tab.bounding_boxes(css(".cave .place"))[1].x > name.x + name.width
    expect tab.bounding_boxes(css(".cave")).all(row => row.height == height)
    expect not tab.overflows_horizontally(css("html"))
    if doorway < 8 { tab.click("Widen cave 2") }
  }
}

test "the arrows on the bench move a cave too" {
  tab = open_tank()
  tab.click("Move cave 1 left")
  tab.click("Move cave 2 right")
  expect has_doorway_at(tab, 320) and has_doorway_at(tab, 880)
}

test "a cave is locked for as long as someone is soft inside it" {
  tab = open_tank()
  begin_safely(tab)
  wait(15s)
  expect card(tab, "Pip")[..2] == ["Size 4", "Soft, and safe in the coconut"]
  expect caves(tab)[1] == "Pip is soft inside"
  expect ["Widen cave 1", "Narrow cave 1", "Move cave 1 left"].all(it => tab.is_disabled(it))
  wait(20s)
  expect tab.is_enabled("Widen cave 1") and goals(tab)[1] == "No claws lost"
}

test "cuttlebone adds 30 minerals until it runs out, and more comes in the morning" {
  tab = open_tank()
  tab.click("Add cuttlebone")
  tab.click("Add cuttlebone")
  expect water(tab) == ["110"] and tab.is_disabled("Add cuttlebone")
  tab.click("Begin")
  wait(31s)
  expect water(tab) == ["70"] and tab.is_visible("1 left, and one more a day")
}

// Pip has stored 40 of the 110 minerals and Bruno 50, which leaves 20 in the water.
fn open_with_a_shell() -> BrowserTab {
  tab = open_tank()
  tab.click("Add cuttlebone")
  tab.click("Add cuttlebone")
  begin_safely(tab)
  wait(20s)
  expect shells(tab) == ["Pip, size 3", "30 minerals · food in 19 s"] and water(tab) == ["20"]
  tab
}

test "a shell that's kept gives the water nothing" {
  set_time_limit(2m)
  tab = open_with_a_shell()
  tab.click("Keep Pip's size 3 shell")
  expect shells(tab).is_empty() and goals(tab)[3] == "1 of 2 shells kept"
  wait(45s)
  expect water(tab) == ["20"]
}

test "a shell that's left is eaten, and its minerals go back into the water" {
  tab = open_with_a_shell()
  tab.click("Leave Pip's size 3 shell")
  expect shells(tab)[1] == "30 minerals · left as food"
  wait(20s)
  expect shells(tab).is_empty() and water(tab) == ["50"] and goals(tab)[3] == "0 of 2 shells kept"
}

test "a double click keeps one shell, and not the one that moves up to its place" {
  tab = open_tank()
  tab.click("Add cuttlebone")
  tab.click("Add cuttlebone")
  begin_safely(tab)
  wait(8s)
  tab.click("Feed Bruno")
  wait(24s)
  expect tab.texts(css(".shed b")) == ["Pip, size 3", "Bruno, size 4"]
  tab.hover("Keep Pip's size 3 shell")
  for _ in 0..2 {
    tab.pointer_down()
    tab.pointer_up()
    wait(200ms)
  }

  expect tab.texts(css(".shed b")) == ["Bruno, size 4"]
  wait(100ms)
  tab.click("Keep Bruno's size 4 shell")
  expect goals(tab)[3] == "2 shells kept"
}
