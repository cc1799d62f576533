// What the page accepts as a saved game.
import json
import ./rules/game { Game }

// An earlier version saved this, on day 6 of The Only Cave. Button has the cave for its home.
const sample_bytes: [u8] = embed "golden/one_cave.json"

fn sample() -> Text { sample_bytes.utf8_lossy().trim() }

// Whether the sample is still read when a piece of its text has been changed.
fn is_read_with(truth: Str, lie: Str) -> Bool {
  expect sample().contains(truth)
  json.try_decode<Game>(sample().replace(truth, lie)) is not none
}

test "a game that an earlier version saved is read whole" {
  expect json.try_decode<Game>(sample()).map(game => json.encode(game)) == sample()
}

test "a saved game is refused if a home isn't the one that the pecking order gives" {
  expect not is_read_with(`"home":0,`, "")
  expect not is_read_with(`"den":"log"`, `"den":"pipe"`)
  expect is_read_with(`"den":"log"`, `"den":"teacup"`)
}

test "a saved game is refused if a home is no cave, or is someone else's" {
  expect not is_read_with(`"home":0`, `"home":1`)
  expect not is_read_with(`"first_size":4`, `"first_size":4,"home":0`)
}
