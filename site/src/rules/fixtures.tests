// Tanks for tests, built from just the numbers that matter.
import ./body { Body }
import ./cave { Cave, Den }
import ./crayfish { Crayfish }
import ./floor
import ./tank { Tank }

// The crayfish are named A, B and so on, and stand in a row in front of the caves.
pub fn tank_of(bodies: [Body], dens: [Den], water: Size = 500) -> Tank {
  crayfish = List.filled_by(bodies.size, who => {
    Crayfish("{Char(u8(65 + who))}", :blue, bodies[who], floor.nearest_spot(200 + 250 * who, 100))
  })

  caves = List.filled_by(dens.size, i => Cave { den: dens[i], x: 200 + 250 * i })
  Tank(crayfish, caves, water)
}
