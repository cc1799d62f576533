import test_tabs { css, open_tab, wait }

with test_tabs

test "the first chapter's two caves are drawn, with dark doorways" {
  tab = open_tab("/")
  wait(100ms)
  box = tab.bounding_box(css("#tank"))
  scale = box.width / 1200.0
  for x in [400.0, 800.0] {
    doorway = tab.color_at(css("#tank"), x * scale, 380.0 * scale)
    expect doorway.a == 255 and doorway.r + doorway.g + doorway.b < 90
  }
}

test "each crayfish is drawn where it stands, in its own color" {
  tab = open_tab("/")
  wait(100ms)
  scale = tab.bounding_box(css("#tank")).width / 1200.0
  pip = tab.color_at(css("#tank"), 405.0 * scale, 543.0 * scale)
  bruno = tab.color_at(css("#tank"), 792.0 * scale, 593.0 * scale)
  expect pip.b > pip.r + 60 and bruno.r > bruno.b + 60
}
