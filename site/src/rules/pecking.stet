// The pecking order, and who gets which cave because of it.
import ./body { Body }
import ./crayfish { Crayfish }
import ./tank { Tank }

// A whole claw counts for more than a size, and a soft crayfish can't stand up to anyone.
pub fn might(body: Body) -> Int {
  if body.is_soft() { 0 } else { 2 * body.size + body.left_claw + body.right_claw }
}

// The crayfish's positions in their list, from the top of the order down. A tie goes to the one
// that's earlier in the list.
pub fn order(crayfish: [Crayfish]) -> List<Size> {
  List<Size>.filled_by(crayfish.size, who => who).sorted_by(who => -might(crayfish[who].body))
}

// Whoever is soft in a cave keeps it. The others choose in pecking order, apart from the fully
// grown, who have nothing left to hide from.
pub fn choose_homes(edit tank: Tank) {
  var homes = tank.crayfish.map(one => if one.is_hiding() { one.inside } else { none })
  for who in order(tank.crayfish) {
    body = tank.crayfish[who].body
    if body.is_growing() and not body.is_soft() { homes[who] = favorite_cave(tank, who, homes) }
  }

  for who, home in homes { tank.set_home(who, home) }
}

// A crayfish likes the snuggest cave that leaves it room to grow, and settles for one that just
// fits. Between two alike, it stays where it lives, or else picks one where nobody does.
fn favorite_cave(tank: Tank, who: Size, taken: [Size?]) -> Size? {
  one = tank.crayfish[who]
  List<Size>
    .filled_by(tank.caves.size, cave => cave)
    .filter(cave => tank.caves[cave].admits(one.body.size) and not taken.has(cave))
    .min_by(
      cave => (
        tank.caves[cave].shelter_for(one.body.size) == :tight,
        tank.caves[cave].den.doorway,
        one.home != cave,
        tank.crayfish.any(other => other.home == cave),
      )
    )
}
