// Steps that the page's tests share.
import json
import test_tabs { BoundingBox, BrowserTab, TestColor, css, open_blank_tab, open_tab, wait }
import ./rules/chapter { Chapter }
import ./rules/fixtures { run_to }
import ./rules/game { Game }
import ./saves

// A frame comes every half second, so that a test can play for minutes.
pub fn open_tank() -> BrowserTab {
  tab = open_tab("/")
  tab.set_frame_rate(2)
  wait(1s)
  tab
}

// Opens the page on a saved game, which is paused.
pub fn open_game(game: Game) -> BrowserTab {
  tab = open_tank()
  tab.store(:local, "game", json.encode(game), is_heard: false)
  tab.reload()
  tab
}

pub fn open_on_phone(game: Game) -> BrowserTab {
  tab = open_blank_tab()
  tab.add_touch_screen()
  tab.resize(360, 740)
  tab.visit("/")
  tab.store(:local, "game", json.encode(game))
  tab
}

pub fn saved_game(tab: BrowserTab) -> Game {
  saves.read_game(tab.stored(:local, "game") else "") else panic("no game is saved")
}

pub fn click_each(tab: BrowserTab, targets: [Str]) {
  for target in targets { tab.click(target) }
}

// The lines of one crayfish's card.
pub fn card(tab: BrowserTab, name: Str) -> List<Text> {
  tab.texts(css("article[aria-label={name}] :is(.build, .prospects, .progress, .stored)"))
}

pub fn goals(tab: BrowserTab) -> List<Text> { tab.texts(css(".goals li")) }

// Gives both of the first chapter's crayfish room to molt and two meals, and starts the clock. Pip
// sheds after 13.4 seconds.
pub fn begin_safely(tab: BrowserTab) {
  click_each(tab, [
    "Widen cave 2", "Widen cave 1", "Feed Pip", "Feed Pip", "Feed Bruno", "Feed Bruno", "Begin",
  ])
}

pub fn tab_to_and_press(tab: BrowserTab, label: Str, key: Str = "enter") {
  for _ in 0..30 {
    if not tab.is_focused(label) { tab.press("tab") }
  }

  expect tab.is_focused(label)
  tab.press(key)
}

// Whether each star was won or missed, while a finished tank's result shows.
pub fn result_stars(tab: BrowserTab) -> List<Text> { tab.texts(css(".notice .sr-only")) }

// The stars beside a tank, while the list of tanks is open.
pub fn stars_for(tab: BrowserTab, title: Str) -> Text? {
  tab.attribute(css("button[aria-label='{title}'] .stars"), "aria-label")
}

// How many pixels on the screen there are to each of the picture's units, of which it has 1200
// across.
pub fn tank_scale(tab: BrowserTab) -> F64 { tab.bounding_box(css("#tank")).width / 1200.0 }

// Positions are given in the picture's units.
pub fn point_in_tank(tab: BrowserTab, x: F64, y: F64) {
  scale = tank_scale(tab)
  tab.point_at(css("#tank"), x * scale, y * scale)
}

pub fn click_in_tank(tab: BrowserTab, x: F64, y: F64) {
  point_in_tank(tab, x, y)
  tab.pointer_down()
  tab.pointer_up()
}

// The color at a point in the next frame. It's transparent where there's only the backdrop.
pub fn color_in_tank(tab: BrowserTab, x: F64, y: F64) -> TestColor {
  wait(500ms)
  scale = tank_scale(tab)
  tab.color_at(css("#tank"), x * scale, y * scale)
}

pub fn has_doorway_at(tab: BrowserTab, x: F64) -> Bool {
  color = color_in_tank(tab, x, 380)
  color.a == 255 and color.r + color.g + color.b < 130
}

// Plays the first chapter to its end without a mishap, and keeps the shells or leaves them.
pub fn raise_the_lodgers(tab: BrowserTab, keeps_shells: Bool) {
  click_each(tab, ["Widen cave 2", "Widen cave 1", "Widen cave 1", "Fast forward", "Begin"])

  verb = if keeps_shells { "Keep" } else { "Leave" }
  for _ in 0..25 {
    if tab.is_visible("Try again") { return }
    for label in [
      "Add cuttlebone",
      "Feed Pip",
      "Feed Bruno",
      "{verb} Pip's size 3 shell",
      "{verb} Pip's size 4 shell",
      "{verb} Bruno's size 4 shell",
    ] {
      if tab.is_visible(label) and tab.is_enabled(label) { tab.click(label) }
    }

    wait(2s)
  }
}

// A tank in which the keeper has made no move, at this second on its clock.
pub fn left_alone(chapter: Chapter, until: Int = 0) -> Game {
  var game = Game(chapter)
  run_to(edit game, until)
  game
}

// The line above the timeline's rows, and the words of each row.
pub fn timeline_verdict(tab: BrowserTab) -> Text { tab.texts(css(".timeline .verdict")).join("") }
pub fn lanes(tab: BrowserTab) -> List<Text> { tab.texts(css(".timeline .spell")) }

// What's drawn in a crayfish's row, measured on the screen to the nearest second.
pub fn bars(tab: BrowserTab, who: Size) -> List<Text> {
  track = ".timeline li:nth-child({who + 1}) .track"
  whole = tab.bounding_box(css(track))
  var drawn = List<Text>()
  for (word, class) in [
    ("open", "in-open"), ("cave", "in-cave"), ("claw", "mark"), ("outline", "outline"),
  ] {
    pieces = css("{track} .{class}")
    if tab.count(pieces) == 0 { continue }
    for box in tab.bounding_boxes(pieces) {
      (from, to) = (second_at(box.x, whole), second_at(box.x + box.width, whole))
      middle = second_at(box.x + box.width / 2.0, whole)
      drawn.push(if word == "claw" { "claw {middle}" } else { "{word} {from}-{to}" })
    }
  }

  drawn
}

fn second_at(x: F64, track: BoundingBox) -> Text {
  (60.0 * (x - track.x) / track.width).to_fixed(0)
}

// Sizes 1 to 5 stand side by side on the first of The Brood's shelves.
pub fn expect_five_in_a_row(tab: BrowserTab, cabinet: Str) {
  places = tab.bounding_boxes(css("{cabinet} figure:first-child li"))
  for i in 1..5 { expect places[i].x >= places[i - 1].x + places[i - 1].width }
}
