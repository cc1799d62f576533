// A tank with the keeper's supplies, and what the keeper can do to it. Each move returns false, and
// changes nothing, if it can't be made.
import ./cave { Cave, Den }
import ./floor { Spot }
import ./outlook
import ./pecking
import ./steps
import ./tank { Tank }

pub const ticks_per_day = 300
pub const most_pellets = 6
pub const ticks_sinking = 15

pub data Pellet { spot: Spot, age: Size = 0 }

// `is_topping_up` is the switch that the page calls "Add it for me".
pub data Aquarium {
  tank: Tank,
  cuttlebones: Size,
  pellets: List<Pellet> = [],
  is_topping_up: Bool = false,
}

pub fn Aquarium.new(take tank: Tank, cuttlebones: Size) -> Aquarium {
  var aquarium = Aquarium { tank, cuttlebones }
  pecking.choose_homes(edit aquarium.tank)
  aquarium
}

pub fn day_at(ticks: Size) -> Int { ticks / ticks_per_day + 1 }

// A copy in which this crayfish has just been fed, or none if it can't eat.
pub fn Aquarium.with_meal(self, who: Size) -> Aquarium? {
  var fed = copy self
  if fed.tank.feed(who) { fed } else { none }
}

pub fn Aquarium.drop_pellet(edit self, spot: Spot) -> Bool {
  if @pellets.size >= most_pellets { return false }
  @pellets.push(Pellet { spot })
  true
}

pub fn Aquarium.add_cuttlebone(edit self) -> Bool {
  if @cuttlebones == 0 { return false }
  @cuttlebones -= 1
  @tank.dissolve_cuttlebone()
  true
}

pub fn Aquarium.set_topping_up(edit self, is_on: Bool) -> Bool {
  @is_topping_up = is_on
  @top_up()
  true
}

// If the switch is on, adds cuttlebones until the tank isn't short, or none is left.
pub fn Aquarium.top_up(edit self) {
  claim steps.tops_up_rightly(old self, 0, self)
  claim @tank.water == old @tank.water + 30 * (old @cuttlebones - @cuttlebones)
  claim @tank.crayfish == old @tank.crayfish and @tank.caves == old @tank.caves
  claim @tank.shells == old @tank.shells and @tank.ticks == old @tank.ticks
  claim @pellets == old @pellets and @is_topping_up == old @is_topping_up

  while @is_topping_up and @cuttlebones > 0 and outlook.mineral_shortfall(@tank) > 0 {
    _ = @add_cuttlebone()
  }
}

// The homes are chosen again at once, so that a keeper who has paused can see what a swap will do.
pub fn Aquarium.swap_cave(edit self, which: Size, den: Den) -> Bool {
  if not @tank.replace_cave(which, Cave { ..@tank.caves[which], den }) { return false }
  pecking.choose_homes(edit @tank)
  true
}

// The cave goes as near to `x` as it can without touching a neighbor or the glass.
pub fn Aquarium.slide_cave(edit self, which: Size, x: Int) -> Bool {
  caves = @tank.caves
  leftmost = if which > 0 { caves[which - 1].x + cave.spacing } else { cave.glass_gap }
  rightmost = if which + 1 < caves.size {
    caves[which + 1].x - cave.spacing
  } else {
    floor.width - cave.glass_gap
  }

  allowed = max(leftmost, min(x, rightmost))
  allowed != caves[which].x and @tank.replace_cave(which, Cave { ..caves[which], x: allowed })
}
