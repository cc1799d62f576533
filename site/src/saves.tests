import test_tabs { css, wait }
import ./playing { card, goals, open_tank }
import ./rules/concern
import ./rules/fixtures { as_saved_before_the_switch, run_to }
import ./rules/floor
import ./rules/forecast
import ./rules/keepers
import ./rules/life
import ./rules/remedy
import ./words

// An earlier version saved this, on day 6 of The Only Cave. Button has the cave for its home.
const sample_bytes: [u8] = embed "golden/one_cave.json"

fn sample() -> Text { sample_bytes.utf8_lossy().trim() }

// Whether the sample is still read when a piece of its text has been changed.
fn is_read_with(truth: Str, lie: Str) -> Bool {
  expect sample().contains(truth)
  read_game(sample().replace(truth, lie)) is not none
}

test "a game that has been played to its end reads back as it was saved" {
  played = keepers.play(each(Chapter.all), each(keepers.Keeper.all))
  expect read_game(json.encode(played)) == played
}

test "a game that an earlier version saved is read whole" {
  expect read_game(sample()).map(as_saved_before_the_switch) == sample()
}

test "a saved game is refused if a home isn't the one that the pecking order gives" {
  expect not is_read_with(`"home":0,`, "")
  expect not is_read_with(`"den":"log"`, `"den":"pipe"`)
  expect is_read_with(`"den":"log"`, `"den":"teacup"`)
}

test "a saved game is refused if a home is no cave, or is someone else's" {
  expect not is_read_with(`"home":0`, `"home":1`)
  expect not is_read_with(`"first_size":4`, `"first_size":4,"home":0`)
}

test "a saved game is refused if its diary names a crayfish or a shell that isn't there" {
  (truth, lie) = each(
    (`{"hardened":1}`, `{"ate":3}`),
    (`{"molted":[0,`, `{"molted":[3,`),
    (`{"regrew":[2,`, `{"regrew":[3,`),
    (`{"hardened":1}`, `{"hardened":3}`),
    (`{"grew_up":0}`, `{"grew_up":3}`),
    (`{"pinched":[2,0]}`, `{"pinched":[3,0]}`),
    (`{"pinched":[2,0]}`, `{"pinched":[2,3]}`),
    (`{"hardened":1}`, `{"evicted":[3,0]}`),
    (`{"hardened":1}`, `{"evicted":[0,3]}`),
    (`{"took_the_top":1}`, `{"took_the_top":3}`),
    (`{"shell_eaten":[4,1]}`, `{"shell_eaten":[5,1]}`),
    (`{"shell_eaten":[4,1]}`, `{"shell_eaten":[4,3]}`),
    (`{"hardened":1}`, `{"shell_displayed":5}`),
  )

  expect not is_read_with(truth, lie)
  expect is_read_with(truth, lie.replace("3", "2").replace("5", "4"))
}

test "a saved game is refused if its caves touch, are out of order, or are more than three" {
  (places, is_read): (List<Int>, Bool) = each(
    ([125, 355, 585], true),
    ([125, 354], false),
    ([355, 125], false),
    ([125, 355, 585, 815], false),
  )

  caves = places.map(x => "\{\"den\":\"log\",\"x\":{x}}").join(",")
  expect is_read_with(`{"den":"log","x":600}`, caves) == is_read
}

test "a saved game is refused if its switch has left the tank short with a cuttlebone in stock" {
  var game = Game(:soft_water)
  run_to(edit game, 20)
  switched_on = json.encode(game).replace(`"is_topping_up":false`, `"is_topping_up":true`)
  expect read_game(json.encode(game)) == game and read_game(switched_on) is none
  expect read_game(switched_on.replace(`"cuttlebones":1`, `"cuttlebones":0`)) is not none
}

// Where each number in the text starts and ends.
fn numbers_in(text: Str) -> List<(Int, Int)> {
  var spans = List<(Int, Int)>()
  for at in 1..text.size {
    if text[at].is_digit() and not text[at - 1].is_digit() {
      spans.push((at, text.bytes.skip(at, ascii_set("0123456789"))))
    }
  }

  spans
}

// Asks for all that the panels show, makes every move, and lets some time go by.
fn expect_playable(take game: Game, ticks: Int = 10) {
  tank = game.aquarium.tank
  ahead = forecast.of(game.aquarium)
  _ = (concern.chief_concern(game.aquarium, ahead.costly_meals()), remedy.best_remedy(tank))
  for entry in game.diary { _ = words.account_of(entry.event, tank) }
  for who, one in tank.crayfish {
    _ = (
      words.prospects(tank, who),
      words.progress(tank, who, ahead.left_alone.rows[who].next_molt()),
      game.make(:feed(who)),
    )

    // The cabinet has a place for each shell that has been shed.
    shed = life.life_of(tank, who).filter(stage => stage.relic is not :still_worn | :to_come)
    expect shed.size == one.body.size - one.first_size
  }

  for which in 0..tank.shells.size { _ = game.make(:display_shell(which)) }
  for which in 0..tank.caves.size {
    for x in [0, 1200] { _ = game.make(:slide_cave(which, x)) }
    _ = game.make(:swap_cave(which, :grotto))
  }

  for _ in 0..ticks { _ = game.tick() }
  _ = game.make(:add_cuttlebone)
  _ = (game.make(:set_topping_up(true)), game.tick())
}

// The Brood on its fifth day, with three caves, and shells and a pellet on the gravel.
fn crowded_sample() -> Text {
  var game = Game(:brood)
  while game.aquarium.tank.shells.size < 3 { _ = game.tick() }
  expect game.make(:drop_pellet(floor.nearest_spot(600, 100)))
  json.encode(game)
}

test "a saved game with any one number changed is refused, or else can be shown and played" {
  saved = each(sample(), crowded_sample())
  var accepted = 0
  for (from, to) in numbers_in(saved) {
    for number in [-1, 0, 1, 2, 3, 7, 125, 1075] {
      damaged = "{saved[..from]}{number}{saved[to..]}"
      expect_playable(read_game(damaged) else continue)
      accepted += 1
    }
  }

  expect accepted > 100
}

test "a saved game with any number at its limit is refused, or else can be played for a day" {
  saved = each(sample(), crowded_sample())
  limit = each(2.pow(56), Int.max_value(), Int.min_value())
  for (from, to) in numbers_in(saved) {
    damaged = "{saved[..from]}{limit}{saved[to..]}"
    expect_playable(read_game(damaged) else continue, ticks: 300)
  }
}

// The minerals have to add up, so these two numbers can only be changed together.
test "a saved game with all the minerals that can be counted is refused, or else can be played" {
  game = Game(:lodgers)
  tank = game.aquarium.tank
  more = Int.max_value() - tank.supplied
  damaged = json.encode(game)
    .replace("\"water\":{tank.water}", "\"water\":{tank.water + more}")
    .replace("\"supplied\":{tank.supplied}", "\"supplied\":{tank.supplied + more}")

  expect damaged.contains("{Int.max_value()}")
  if read_game(damaged) is some(rich) { expect_playable(rich) }
}

test "a saved game that breaks the rules is set aside" with test_tabs {
  tab = open_tank()
  tab.click("Add cuttlebone")
  honest = tab.stored(:local, "game") else panic("the move wasn't saved")
  for (truth, lie) in [(`"water":80`, `"water":900`), (`"size":3`, `"size":4`), ("\{", "[")] {
    expect honest.contains(truth)
    tab.store(:local, "game", honest.replace(truth, lie), is_heard: false)
    tab.reload()
    expect tab.texts(css(".water b")) == ["50"] and card(tab, "Pip")[0] == "Size 3"
  }
}

test "a saved game with a bad home or diary entry is set aside, and blanks nothing" with test_tabs {
  (truth, lie) =
    each((`"home":0`, `"home":2`), (`"diary":[]`, `"diary":[{"day":1,"event":{"hardened":2}}]`))

  tab = open_tank()
  tab.click("Add cuttlebone")
  honest = tab.stored(:local, "game") else panic("the move wasn't saved")
  expect honest.contains(truth)
  tab.store(:local, "game", honest.replace(truth, lie), is_heard: false)
  tab.reload()
  expect tab.texts(css(".water b")) == ["50"]
  expect card(tab, "Pip")[1] == "The teacup will be a size too tight"
  expect tab.is_visible("Every molt and scuffle will be written down here.")
}

test "a saved game whose clock can count no higher is set aside" with test_tabs {
  tab = open_tank()
  tab.click("Add cuttlebone")
  honest = tab.stored(:local, "game") else panic("the move wasn't saved")
  tab.store(
    :local,
    "game",
    honest.replace(`"ticks":0`, `"ticks":72057594037927936`),
    is_heard: false,
  )
  tab.reload()
  tab.click("Play")
  wait(2s)
  expect goals(tab)[2] == "Day 1 of 5" and card(tab, "Pip")[2] == "41% full · sheds in 98 s"
}
