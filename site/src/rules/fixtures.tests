// Tanks for tests, built from just the numbers that matter.
import json { Json }
import ./aquarium { Aquarium }
import ./body { Body }
import ./cave { Cave, Den }
import ./chapter { Chapter }
import ./crayfish { Crayfish }
import ./floor
import ./game { Game }
import ./tank { Tank }

// The crayfish are named A, B and so on, and stand in a row in front of the caves.
pub fn tank_of(bodies: [Body], dens: [Den], water: Size = 500) -> Tank {
  crayfish = List.filled_by(bodies.size, who => {
    Crayfish("{Char(u8(65 + who))}", :blue, bodies[who], floor.nearest_spot(200 + 250 * who, 100))
  })

  caves = List.filled_by(dens.size, i => Cave { den: dens[i], x: 200 + 250 * i })
  Tank(crayfish, caves, water)
}

data SavedGame is Json { chapter: Chapter, aquarium: Aquarium }

// A game can begin only with its chapter's own tank, so this one is read as if it had been saved.
pub fn game_of(tank: Tank, chapter: Chapter = :lodgers) -> Game {
  saved = json.encode(SavedGame { chapter, aquarium: Aquarium(tank, 0) })
  json.try_decode<Game>(saved) else panic("no game can have this tank")
}

// Lets the tank's clock run on to this second.
pub fn run_to(edit game: Game, second: Int) {
  while game.aquarium.tank.ticks < 10 * second { _ = game.tick() }
}
