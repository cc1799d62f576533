// What the page accepts as a saved game. Decoding it checks the claims on its types.
import json
import ./rules/game { Game }

// The clock takes a thousand years to count this far, and no count overflows until long after.
const highest_count = 1_000_000_000_000

pub fn read_game(text: Str) -> Game? {
  game = try json.try_decode<Game>(text)
  aquarium = game.aquarium
  is_believable = aquarium.tank.ticks <= highest_count
    and aquarium.tank.supplied <= highest_count
    and aquarium.cuttlebones <= highest_count
    and aquarium.pellets.all(pellet => pellet.age <= highest_count)

  if is_believable { game } else { none }
}
