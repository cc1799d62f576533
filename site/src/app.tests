import test_tabs { css, open_tab, wait }

with test_tabs

test "the first chapter's two caves are drawn, with dark doorways" {
  tab = open_tab("/")
  wait(100ms)
  box = tab.bounding_box(css("#tank"))
  scale = box.width / 1200.0
  for x in [400.0, 800.0] {
    doorway = tab.color_at(css("#tank"), x * scale, 380.0 * scale)
    expect doorway.a == 255 and doorway.r + doorway.g + doorway.b < 90
  }
}
