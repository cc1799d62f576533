// Presses on the tank, with a mouse or a finger.
import json
import test_tabs { BrowserTab, css, open_blank_tab, wait }
import ./playing {
  begin_safely, card, click_each, click_in_tank, color_in_tank, goals, has_doorway_at, open_game,
  open_on_phone, open_tank, point_in_tank, saved_game, tank_scale,
}
import ./rules/body { Body }
import ./rules/fixtures { game_of, tank_of }
import ./rules/game { Game }

with test_tabs

// These are in Two Lodgers before Begin, in the picture's units.
const on_pip = point(400, 540)
const on_gravel = point(1000, 500)
const on_left_cave = point(400, 350)

// The same point, in whole pixels from the tank's corner.
fn on_screen(tab: BrowserTab, at: Point) -> Point {
  scale = tank_scale(tab)
  point((at.x * scale).round(), (at.y * scale).round())
}

// A finger goes down at a point in the picture, moves by so many pixels, and lifts.
fn touch(tab: BrowserTab, at: Point, slip: Point) {
  from = on_screen(tab, at)
  tab.finger_down(css("#tank"), from.x, from.y)
  tab.finger_move(css("#tank"), from.x + slip.x, from.y + slip.y)
  tab.finger_up()
}

fn click(tab: BrowserTab, at: Point, slip: Point) {
  from = on_screen(tab, at)
  tab.point_at(css("#tank"), from.x, from.y)
  tab.pointer_down()
  tab.point_at(css("#tank"), from.x + slip.x, from.y + slip.y)
  tab.pointer_up()
}

test "a click on a crayfish feeds it, or says why it won't eat" {
  tab = open_tank()
  click_in_tank(tab, 800, 590)
  expect card(tab, "Bruno")[2] == "5% full · sheds in 130 s"
  for _ in 0..2 { click_in_tank(tab, 800, 590) }
  expect card(tab, "Bruno")[2] == "5% full · sheds in 90 s"
  expect tab.is_visible("Bruno is still digesting.")
}

// The crayfish face the way that they've walked, so the game is played to this point, not loaded.
test "in a crowd, a click on a crayfish's back or tail feeds that one" {
  set_time_limit(2m)
  tab = open_tank()
  tab.resize(1280, 800)
  click_each(tab, ["Tanks", "The Brood", "Begin"])
  wait(49s)
  tab.click("Pause")
  wait(2s)
  tank = tab.bounding_box(css("#tank"))
  for (x, y, name, after_meal) in [
    (each(252.0, 222.0), 371.0, "Moe", "39% full · sheds in 81 s"),
    (281.0, 355.0, "Meeny", "49% full · sheds in 21 s"),
    (215.0, 325.0, "Eeny", "54% full · sheds in 11 s"),
  ] {
    tab.point_at(css("#tank"), x - tank.x, y - tank.y)
    tab.pointer_down()
    tab.pointer_up()
    expect card(tab, name)[2] == after_meal
  }
}

test "a pellet that's dropped goes to whoever is nearest" {
  tab = open_tank()
  tab.click("Begin")
  click_in_tank(tab, 1000, 600)
  wait(15s)
  expect card(tab, "Bruno")[2] == "32% full · sheds in 115 s"
  expect card(tab, "Pip")[2] == "47% full · sheds in 85 s"
}

test "there's a limit to the pellets that can lie about" {
  set_time_limit(2m)
  tab = open_tank()
  for _ in 0..6 { click_in_tank(tab, 100, 600) }
  expect not tab.is_visible("There are enough pellets lying about.")
  click_in_tank(tab, 100, 600)
  expect tab.is_visible("There are enough pellets lying about.")
}

test "a click on a shed shell keeps it, and takes it out of the picture" {
  set_time_limit(2m)
  tab = open_tank()
  begin_safely(tab)
  wait(16s)
  tab.click("Pause")
  expect color_in_tank(tab, 295, 495).a > 150
  click_in_tank(tab, 295, 495)
  point_in_tank(tab, 1100, 100)
  expect goals(tab)[3] == "1 of 2 shells kept"
  wait(3s)
  expect color_in_tank(tab, 295, 495).a < 50
}

test "a cave follows a drag as far as its neighbor, and stays when it's let go" {
  tab = open_tank()
  point_in_tank(tab, 420, 360)
  tab.pointer_down()
  point_in_tank(tab, 220, 500)
  expect has_doorway_at(tab, 200) and not has_doorway_at(tab, 400)
  point_in_tank(tab, 1100, 360)
  tab.pointer_up()
  point_in_tank(tab, 100, 600)
  expect has_doorway_at(tab, 570) and has_doorway_at(tab, 800)
}

test "on a phone, a finger that slips a little still feeds a crayfish, or drops a pellet" {
  set_time_limit(2m)
  slip = each(point(0, 4), point(9, 0))
  tab = open_on_phone(Game(:lodgers))
  touch(tab, on_pip, slip)
  expect card(tab, "Pip")[2] == "40% full · sheds in 60 s"
  touch(tab, on_gravel, slip)
  expect saved_game(tab).aquarium.pellets.size == 1
}

test "on a phone, a finger drags a cave, and drops nothing" {
  set_time_limit(2m)
  tab = open_on_phone(Game(:lodgers))
  touch(tab, on_left_cave, point(40, 0))
  aquarium = saved_game(tab).aquarium
  expect aquarium.tank.caves[0].x == 541 and aquarium.pellets.is_empty()
}

// A finger that goes 40 pixels up scrolls the page.
const slips = [point(10, 0), point(0, -10), point(-6, 8), point(11, 0), point(-8, 8), point(0, -40)]

test "in any window, a press is a tap if it moves 10 pixels or less, and otherwise a drag" {
  set_time_limit(2m)
  (width, height) = each((320, 568), (768, 1024), (1280, 800), (2560, 1440))
  is_finger = each(true, false)
  tab = open_on_phone(Game(:lodgers))
  tab.set_frame_rate(2)
  tab.resize(width, height)
  for slip in slips {
    tab.store(:local, "game", json.encode(Game(:lodgers)))
    for at in [on_left_cave, on_pip, on_gravel] {
      if is_finger { touch(tab, at, slip) } else { click(tab, at, slip) }
    }

    aquarium = saved_game(tab).aquarium
    is_tap = slip.length() <= 10.0
    expect (aquarium.tank.crayfish[0].body.belly, aquarium.pellets.size)
      == if is_tap { (400, 1) } else { (0, 0) }
    expect (aquarium.tank.caves[0].x == 400) == (is_tap or slip.x == 0.0)
  }
}

test "a finger on the tank scrolls the page, and so does the wheel, and neither is a tap" {
  set_time_limit(2m)
  tab = open_on_phone(Game(:lodgers))
  top = tab.bounding_box(css("h1")).y
  at = each(on_pip, on_gravel)
  if each(true, false) {
    touch(tab, at, point(0, -60))
  } else {
    point_in_tank(tab, at.x, at.y)
    tab.pointer_down()
    tab.scroll_by(css("#tank"), 0, 60)
    tab.pointer_up()
  }

  expect tab.bounding_box(css("h1")).y < top and saved_game(tab) == Game(:lodgers)
}

test "a touch that turns into a scroll feeds nobody, and the next touch works" {
  tab = open_blank_tab()
  tab.add_touch_screen()
  tab.visit("/")
  scale = tank_scale(tab)
  tab.finger_down(css("#tank"), 800.0 * scale, 590.0 * scale)
  tab.cancel_touch()
  expect card(tab, "Bruno")[2] == "5% full · sheds in 170 s"
  tab.finger_down(css("#tank"), 800.0 * scale, 590.0 * scale)
  tab.finger_up()
  expect card(tab, "Bruno")[2] == "5% full · sheds in 130 s"
}

// The doorway reaches up to 344, and the occupant's tail goes on behind the roof.
test "a click on a tail in a doorway feeds, one on the roof doesn't, and a drag from either slides" {
  set_time_limit(2m)
  (at, belly) = each((point(200, 354), 400), (point(200, 335), 0))
  var tank = tank_of([Body(4, 0)], [:log])
  expect tank.enter(0, 0)
  tab = open_game(game_of(tank))
  click(tab, at, point(0, 0))
  click(tab, at, point(40, 0))
  after = saved_game(tab).aquarium.tank
  expect after.crayfish[0].body.belly == belly and after.caves[0].x > 240
}

test "the pointer can rest on the tank while another tab starts one with fewer caves" {
  set_time_limit(2m)
  var tank = tank_of([Body(4, 0)], [:pipe, :pipe, :log])
  expect tank.enter(0, 2)
  tab = open_game(game_of(tank))
  point_in_tank(tab, 700, 400)
  wait(1s)
  tab.store(:local, "game", json.encode(Game(:one_cave)))
  wait(1s)
  click(tab, on_gravel, point(0, 0))
  expect saved_game(tab).chapter == :one_cave and saved_game(tab).aquarium.pellets.size == 1
}
