import test_tabs { css, open_blank_tab, wait }
import ../playing {
  begin_safely, card, click_each, click_in_tank, color_in_tank, goals, has_doorway_at, open_tank,
  point_in_tank, tank_scale,
}

with test_tabs

test "the first chapter's two caves are drawn, with dark doorways" {
  tab = open_tank()
  expect has_doorway_at(tab, 400) and has_doorway_at(tab, 800) and not has_doorway_at(tab, 600)
}

test "each crayfish is drawn where it stands, in its own color" {
  tab = open_tank()
  (pip, bruno) = (color_in_tank(tab, 405, 543), color_in_tank(tab, 792, 593))
  expect pip.b > pip.r + 60 and bruno.r > bruno.b + 60
}

test "a click on a crayfish feeds it, or says why it won't eat" {
  tab = open_tank()
  click_in_tank(tab, 800, 590)
  expect card(tab, "Bruno")[2] == "5% full · sheds in 130 s"
  for _ in 0..2 { click_in_tank(tab, 800, 590) }
  expect card(tab, "Bruno")[2] == "5% full · sheds in 90 s"
  expect tab.is_visible("Bruno is still digesting.")
}

// The crayfish face the way that they've walked, so the game is played to this point, not loaded.
test "in a crowd, a click on a crayfish's back or tail feeds that one" {
  set_time_limit(2m)
  tab = open_tank()
  tab.resize(1280, 800)
  click_each(tab, ["Tanks", "The Brood", "Begin"])
  wait(49s)
  tab.click("Pause")
  wait(2s)
  tank = tab.bounding_box(css("#tank"))
  for (x, y, name, after_meal) in [
    (each(252.0, 222.0), 371.0, "Moe", "39% full · sheds in 81 s"),
    (281.0, 355.0, "Meeny", "49% full · sheds in 21 s"),
    (215.0, 325.0, "Eeny", "54% full · sheds in 11 s"),
  ] {
    tab.point_at(css("#tank"), x - tank.x, y - tank.y)
    tab.pointer_down()
    tab.pointer_up()
    expect card(tab, name)[2] == after_meal
  }
}

test "a pellet that's dropped goes to whoever is nearest" {
  tab = open_tank()
  tab.click("Begin")
  click_in_tank(tab, 1000, 600)
  wait(15s)
  expect card(tab, "Bruno")[2] == "32% full · sheds in 115 s"
  expect card(tab, "Pip")[2] == "47% full · sheds in 85 s"
}

test "there's a limit to the pellets that can lie about" {
  set_time_limit(2m)
  tab = open_tank()
  for _ in 0..6 { click_in_tank(tab, 100, 600) }
  expect not tab.is_visible("There are enough pellets lying about.")
  click_in_tank(tab, 100, 600)
  expect tab.is_visible("There are enough pellets lying about.")
}

test "a cave follows a drag as far as its neighbor, and stays when it's let go" {
  tab = open_tank()
  point_in_tank(tab, 420, 360)
  tab.pointer_down()
  point_in_tank(tab, 220, 500)
  expect has_doorway_at(tab, 200) and not has_doorway_at(tab, 400)
  point_in_tank(tab, 1100, 360)
  tab.pointer_up()
  point_in_tank(tab, 100, 600)
  expect has_doorway_at(tab, 570) and has_doorway_at(tab, 800)
}

test "the arrows on the bench move a cave too" {
  tab = open_tank()
  tab.click("Move cave 1 left")
  tab.click("Move cave 2 right")
  expect has_doorway_at(tab, 320) and has_doorway_at(tab, 880)
}

test "a touch that turns into a scroll feeds nobody, and the next touch works" {
  tab = open_blank_tab()
  tab.add_touch_screen()
  tab.visit("/")
  scale = tank_scale(tab)
  tab.finger_down(css("#tank"), 800.0 * scale, 590.0 * scale)
  tab.cancel_touch()
  expect card(tab, "Bruno")[2] == "5% full · sheds in 170 s"
  tab.finger_down(css("#tank"), 800.0 * scale, 590.0 * scale)
  tab.finger_up()
  expect card(tab, "Bruno")[2] == "5% full · sheds in 130 s"
}

test "a click on a shed shell keeps it, and takes it out of the picture" {
  set_time_limit(2m)
  tab = open_tank()
  begin_safely(tab)
  wait(16s)
  tab.click("Pause")
  expect color_in_tank(tab, 295, 495).a > 150
  click_in_tank(tab, 295, 495)
  point_in_tank(tab, 1100, 100)
  expect goals(tab)[3] == "1 of 2 shells kept"
  wait(3s)
  expect color_in_tank(tab, 295, 495).a < 50
}

test "a lens opens over a crayfish that molts, and closes again" {
  set_time_limit(2m)
  tab = open_tank()
  begin_safely(tab)
  wait(12s)
  expect color_in_tank(tab, 400, 45).a < 100
  wait(2s)
  expect color_in_tank(tab, 400, 45).a > 200
  wait(7s)
  expect color_in_tank(tab, 400, 45).a < 100
}

// On a phone, these points are 7 pixels from the middle of a plate and 16 from that of "Pip".
test "on a phone, the doorways' numbers and the names are drawn large enough to read" {
  tab = open_tank()
  tab.resize(360, 740)
  for x in [375.0, 425.0] {
    plate = color_in_tank(tab, x, 332)
    expect plate.a == 255 and plate.r > 235 and plate.r > plate.b + 30
  }

  name = color_in_tank(tab, 343, 616)
  expect name.a > 150 and name.r + name.g + name.b < 200
}
