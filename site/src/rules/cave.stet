// The caves, which stand in a row along the back of the tank.
import ./body { Shelter, ShellSize }
import ./floor { Spot }

// How far apart the caves' middles have to be, and how far from the glass.
pub const spacing = 230
pub const glass_gap = 125

// `doorway` is the largest size of crayfish that can get in.
pub table Den | doorway: ShellSize | label: Str {
  pipe        | 2                  | "clay pipe"
  teacup      | 3                  | "teacup"
  coconut     | 4                  | "coconut"
  flowerpot   | 5                  | "flowerpot"
  log         | 6                  | "hollow log"
  slates      | 7                  | "slate arch"
  grotto      | 8                  | "grotto"
}

// Every crayfish that can still molt has a cave that it could safely molt in.
claim every size in 1..body.largest_size { Den.all.any(den => den.doorway == size + 1) }

pub data Cave { den: Den, x: Int where glass_gap <= it <= floor.width - glass_gap }

pub fn Den.wider(self) -> Den? { Den.all.first_where(den => den.doorway == @doorway + 1) }
pub fn Den.narrower(self) -> Den? { Den.all.first_where(den => den.doorway == @doorway - 1) }

pub fn Cave.doorstep(self) -> Spot { Spot { x: @x, y: 0 } }
pub fn Cave.admits(self, size: Int) -> Bool { size <= @den.doorway }

pub fn Cave.shelter_for(self, size: ShellSize) -> Shelter {
  claim (result == :roomy) == (@den.doorway > size)
  claim (result == :tight) == (@den.doorway == size)

  if @admits(size + 1) { :roomy } else if @admits(size) { :tight } else { :open }
}
