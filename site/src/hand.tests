import test_tabs { BrowserTab, css }
import ./playing { card, open_on_phone }
import ./rules/game { Game }
import ./saves

with test_tabs

// These are in Two Lodgers before Begin, in the picture's units.
const on_pip = point(400, 540)
const on_gravel = point(1000, 500)
const on_left_cave = point(400, 350)

fn game_in(tab: BrowserTab) -> Game {
  text = tab.stored(:local, "game") else return Game(:lodgers)
  saves.read_game(text) else panic("the saved game can't be read")
}

// The same point, in whole pixels from the tank's corner.
fn on_screen(tab: BrowserTab, at: Point) -> Point {
  scale = tab.bounding_box(css("#tank")).width / stage.width
  point((at.x * scale).round(), (at.y * scale).round())
}

// A finger goes down at a point in the picture, moves by so many pixels, and lifts.
fn touch(tab: BrowserTab, at: Point, slip: Point) {
  from = on_screen(tab, at)
  tab.finger_down(css("#tank"), from.x, from.y)
  tab.finger_move(css("#tank"), from.x + slip.x, from.y + slip.y)
  tab.finger_up()
}

test "on a phone, a finger that slips a little still feeds a crayfish, or drops a pellet" {
  set_time_limit(2m)
  slip = each(point(0, 4), point(9, 0))
  tab = open_on_phone(Game(:lodgers))
  touch(tab, on_pip, slip)
  expect card(tab, "Pip")[2] == "40% full · sheds in 60 s"
  touch(tab, on_gravel, slip)
  expect game_in(tab).aquarium.pellets.size == 1
}

test "on a phone, a finger drags a cave, and drops nothing" {
  set_time_limit(2m)
  tab = open_on_phone(Game(:lodgers))
  touch(tab, on_left_cave, point(40, 0))
  aquarium = game_in(tab).aquarium
  expect aquarium.tank.caves[0].x == 541 and aquarium.pellets.is_empty()
}
