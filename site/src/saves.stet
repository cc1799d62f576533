// All that the page keeps in the browser: the game in play, the stars, the cabinets and the choice
// of sound. session.stet says when to save, and this file says how.
//
// A save fails if the browser has no room. The slot then says so on the page, and holds its value
// until the next `save` tries again. Meanwhile it hears nothing from other tabs, so each thing has
// its own answer to a tab that saves first:
// - The game gives way to one that the other tab has really saved.
// - The stars and the cabinets are merged with the other tab's.
// - The choice of sound is saved over the other tab's.
import json { Json }
import page
import storage
import ./medals { Medals }
import ./rules/chapter { Chapter }
import ./rules/game { Game }
import ./rules/keepsake { Keepsake }

// Saves the game, what it has won, and whatever found no room before.
pub fn save(game: Game) {
  save_game(game)
  save_winnings(game)
  if @sound.has_failed { set_sound(@is_sound_on) }
}

// The game.

const game_key = "game"
const mark_key = "saved_by"

live game_slot = storage.slot(game_key, Game(:lodgers), from_text: read_game)
pub live saved_game = @game_slot.value

// Other tabs don't hear of a save that fails, or leaves the text as it was, so each also leaves a
// new mark. The marks are all one length, so that there's room for one even when storage is full.
live mark = storage.slot(mark_key, "", shows_notice: false)

const sign_of_failure = "!"

data Stored { game: Text, mark: Text }

// What was in storage when this tab last tried to save, or last followed another.
var last_seen = in_storage()

fn in_storage() -> Stored {
  Stored {
    game: Storage.get(:local, game_key) else "",
    mark: Storage.get(:local, mark_key) else "",
  }
}

fn save_game(game: Game) {
  @game_slot.set(game)
  fresh = page.uuid()
  @mark.set(if @game_slot.has_failed { "{sign_of_failure}{fresh[1..]}" } else { fresh })
  @last_seen = in_storage()
}

// Calls `on.play` whenever another tab saves a game, or tries to. It's given the game to go on
// with, or none if this tab should keep its own. The game's slot can't be left to say when, since
// it hears nothing once its save has failed.
pub helper watch_other_tabs(on.play: Game?) {
  live watch = storage.watch("", on.outside_change: look())

  fn look() {
    (was, now) = (@last_seen, in_storage())
    if now == was { return }
    @last_seen = now
    on.play(game_to_follow(was, now))
  }
}

fn game_to_follow(was: Stored, now: Stored) -> Game? {
  @game_slot.read_again()
  if not @game_slot.has_failed { return @game_slot.value }

  // This tab's game may be newer than the stored one, unless the other tab has managed to save.
  has_saved = now.game != was.game or not now.mark.contains(sign_of_failure)
  if has_saved { read_game(now.game) } else { none }
}

// The clock takes a thousand years to count this far, and no count overflows until long after.
const highest_count = 1_000_000_000_000

// What the page accepts as a saved game. Decoding it checks the claims on its types.
pub fn read_game(text: Str) -> Game? {
  game = try json.try_decode<Game>(text)
  aquarium = game.aquarium
  is_believable = aquarium.tank.ticks <= highest_count
    and aquarium.tank.supplied <= highest_count
    and aquarium.cuttlebones <= highest_count
    and aquarium.pellets.all(pellet => pellet.age <= highest_count)

  if is_believable { game } else { none }
}

// The winnings, which are the stars and the cabinets. They only get better, so what's saved is
// always the `merge` of an earlier value and a later one.

// A finished game comes here again at each save, and there's then nothing new to write.
fn improve<T: Json + Copy + Owned + Equal>(
  slot: storage.slot<T>,
  latest: T,
  merge: pure fn(T, T) -> T,
) {
  if slot.has_failed or merge(slot.value, latest) != slot.value {
    slot.change(it => it = merge(it, latest))
  }
}

// Merges what other tabs save into a slot that's waiting for room. It hears them through a second
// slot on the same key, which never saves.
helper listener<T: Json + Copy + Owned>(
  slot: storage.slot<T>,
  key: Str,
  default: T,
  merge: fn(T, T) -> T,
) {
  live heard = storage.slot<T>(key, default, on.outside_change: settle_with_other_tab())

  fn settle_with_other_tab() {
    if slot.has_failed { slot.set(merge(slot.value, @heard.value)) }
  }
}

const stars_key = "medals"

live stars = storage.slot(stars_key, Medals {})
live stars_listener = listener(@stars, stars_key, Medals {}, medals.best_of)

// Each cabinet has a slot to itself, so that one which can't be read takes no other with it.
helper showcase(chapter: Chapter) {
  live key = "cabinet/{chapter.name}"
  live slot = storage.slot<Keepsake?>(@key, none)
  live slot_listener = listener<Keepsake?>(@slot, @key, none, keepsake.to_keep)
  pub live kept = @slot.value

  pub fn offer(game: Game) {
    latest = if game.chapter == chapter { keepsake.of(game) } else { none }
    improve(@slot, latest, keepsake.to_keep)
  }
}

live lodgers = showcase(:lodgers)
live lefty = showcase(:lefty)
live soft_water = showcase(:soft_water)
live one_cave = showcase(:one_cave)
live brood = showcase(:brood)

pub fn kept_cabinet(chapter: Chapter) -> Keepsake? {
  match chapter {
    :lodgers => @lodgers.kept
    :lefty => @lefty.kept
    :soft_water => @soft_water.kept
    :one_cave => @one_cave.kept
    :brood => @brood.kept
  }
}

// A cabinet may have found room where its stars didn't.
pub fn best_stars(chapter: Chapter) -> Int {
  max(@stars.value.stars_for(chapter), kept_cabinet(chapter)?.stars.size else 0)
}

// Saves the stars that the game or any kept cabinet shows, and the game's cabinet if it has
// finished with stars enough. Any that found no room before go with them.
pub fn save_winnings(game: Game) {
  var won = copy @stars.value
  won.award(game.chapter, game.stars().size)
  for chapter in Chapter.all { won.award(chapter, best_stars(chapter)) }
  improve(@stars, won, medals.best_of)

  @lodgers.offer(game)
  @lefty.offer(game)
  @soft_water.offer(game)
  @one_cave.offer(game)
  @brood.offer(game)
}

// The choice of sound.

live sound = storage.slot("sound", true)
pub live is_sound_on = @sound.value

pub fn set_sound(is_on: Bool) { @sound.set(is_on) }
