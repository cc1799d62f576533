import test_tabs { BrowserTab, TestColor, css, wait }
import ../playing { open_game }
import ../rules/body { Body }
import ../rules/fixtures { game_of, tank_of }

with test_tabs

// x and y are in the anatomy's units, from the waist. A card shows its canvas at 0.4 of its size.
fn color_of(tab: BrowserTab, name: Str, x: F64, y: F64) -> TestColor {
  tab.color_at(
    css("article[aria-label={name}] canvas"),
    0.4 * (96.0 + 1.68 * x),
    0.4 * (75.0 + 1.68 * y),
  )
}

// The feelers wave. Two seconds after the page loads, they're clear of these points.
test "a claw is drawn longer for each molt since it was lost, and the other is left alone" {
  bodies = List.filled_by(4, molts => Body(2, 0, left_claw: molts))
  tab = open_game(game_of(tank_of(bodies, [:log])))
  wait(2s)
  for molts, name in ["A", "B", "C", "D"] {
    palms = [(41.0, -19.0), (52.0, -19.5), (68.0, -23.0)]
    expect palms.count(((x, y)) => color_of(tab, name, x, y).a > 200) == molts
    expect color_of(tab, name, 55, 21).a > 200
  }
}

test "the seam at the waist shows pink flesh only when the shell is tight" {
  tab = open_game(game_of(tank_of([Body(2, 0), Body(2, 1900)], [:log])))
  wait(2s)
  expect color_of(tab, "A", -6, 4).r < 130 and color_of(tab, "B", -6, 4).r > 220
}
