// What the tank shows. hand.tests has the presses on it.
import test_tabs { wait }
import ../playing { begin_safely, color_in_tank, has_doorway_at, open_tank }

with test_tabs

test "the first chapter's two caves are drawn, with dark doorways" {
  tab = open_tank()
  expect has_doorway_at(tab, 400) and has_doorway_at(tab, 800) and not has_doorway_at(tab, 600)
}

test "each crayfish is drawn where it stands, in its own color" {
  tab = open_tank()
  (pip, bruno) = (color_in_tank(tab, 405, 543), color_in_tank(tab, 792, 593))
  expect pip.b > pip.r + 60 and bruno.r > bruno.b + 60
}

test "a lens opens over a crayfish that molts, and closes again" {
  set_time_limit(2m)
  tab = open_tank()
  begin_safely(tab)
  wait(12s)
  expect color_in_tank(tab, 400, 45).a < 100
  wait(2s)
  expect color_in_tank(tab, 400, 45).a > 200
  wait(7s)
  expect color_in_tank(tab, 400, 45).a < 100
}

// On a phone, these points are 7 pixels from the middle of a plate and 16 from that of "Pip".
test "on a phone, the doorways' numbers and the names are drawn large enough to read" {
  tab = open_tank()
  tab.resize(360, 740)
  for x in [375.0, 425.0] {
    plate = color_in_tank(tab, x, 332)
    expect plate.a == 255 and plate.r > 235 and plate.r > plate.b + 30
  }

  name = color_in_tank(tab, 343, 616)
  expect name.a > 150 and name.r + name.g + name.b < 200
}
