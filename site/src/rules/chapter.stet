// The five tanks that there are to keep, from the gentlest to the most crowded.
import ./aquarium { Aquarium }
import ./body { Body }
import ./cave { Cave, Den }
import ./crayfish { Crayfish, Morph }
import ./floor
import ./tank { Tank }

// A star goes to a keeper who finishes by day `days`, and another for `shells` on display.
pub table Chapter | title: Str      | days: Int | shells: Int {
  lodgers         | "Two Lodgers"   | 5         | 2
  lefty           | "Lefty"         | 7         | 4
  soft_water      | "Soft Water"    | 9         | 5
  one_cave        | "The Only Cave" | 10        | 4
  brood           | "The Brood"     | 11        | 10
}

pub table Chapter.story(self) -> Str {
  :lodgers    => "Pip and Bruno each have a cave that fits exactly. That won't last."
  :lefty      => "Lefty lost a claw on the way here. It will take three molts to grow back, and until then everyone pushes Lefty around."
  :soft_water => "There's hardly any mineral in this water. Every shell you keep is one that nobody can build from."
  :one_cave   => "Three crayfish, and one place to hide. Their molts have to come one at a time."
  :brood      => "Five hatchlings, all filling out at once, and only three caves between them."
}

pub fn Chapter.number(self) -> Int { Int(self) + 1 }
pub fn Chapter.next(self) -> Chapter? { Chapter.all.get(Int(self) + 1) }

data Arrival { name: Text, morph: Morph, body: Body }

fn arrival(name: Str, morph: Morph, body: Body) -> Arrival { Arrival { name, morph, body } }

pub fn Chapter.aquarium(self) -> Aquarium {
  match self {
    :lodgers => set_up(
      [arrival("Pip", :blue, Body(3, 800)), arrival("Bruno", :red, Body(4, 100))],
      [:teacup, :coconut],
      water: 50,
      cuttlebones: 2,
    )
    :lefty => set_up(
      [
        arrival("Lefty", :amber, Body(2, 700, left_claw: 0)),
        arrival("Duchess", :violet, Body(3, 400)),
        arrival("Moss", :olive, Body(2, 100)),
      ],
      [:pipe, :flowerpot],
      water: 60,
      cuttlebones: 2,
    )
    :soft_water => set_up(
      [
        arrival("Chalk", :ivory, Body(3, 600)),
        arrival("Inky", :blue, Body(2, 300)),
        arrival("Rust", :red, Body(2, 0)),
      ],
      [:coconut, :pipe],
      water: 0,
      cuttlebones: 1,
    )
    :one_cave => set_up(
      [
        arrival("Goliath", :olive, Body(4, 200)),
        arrival("Clementine", :amber, Body(3, 0)),
        arrival("Button", :blue, Body(1, 700)),
      ],
      [:log],
      water: 60,
      cuttlebones: 2,
    )
    :brood => set_up(
      [
        arrival("Eeny", :red, Body(1, 600)),
        arrival("Meeny", :blue, Body(1, 500)),
        arrival("Miny", :amber, Body(1, 400)),
        arrival("Moe", :violet, Body(1, 300)),
        arrival("Ghost", :ivory, Body(1, 200)),
      ],
      [:pipe, :teacup, :coconut],
      water: 100,
      cuttlebones: 3,
    )
  }
}

// The crayfish and the caves are each spread evenly across the tank.
fn set_up(arrivals: [Arrival], dens: [Den], water: Size, cuttlebones: Size) -> Aquarium {
  crayfish = List.filled_by(arrivals.size, i => {
    spot = floor.nearest_spot(spread(i, arrivals.size), 100 + i % 2 * 50)
    Crayfish(arrivals[i].name, arrivals[i].morph, arrivals[i].body, spot)
  })

  caves = List.filled_by(dens.size, i => Cave { den: dens[i], x: spread(i, dens.size) })
  Aquarium(Tank(crayfish, caves, water), cuttlebones)
}

fn spread(i: Size, count: Size) -> Int { floor.width * (i + 1) / (count + 1) }
