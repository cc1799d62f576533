// A proof that the doorways settle who has room, in whatever order they were set. Where two caves
// are alike, history decides who has which, but never how wide a doorway anyone has.
import ./pecking { is_fairly_housed, outranks, suits_as_well, wants_a_cave }
import ./tank { Tank }

// The two tanks have the same bodies, and the same ones are soft in the same caves.
pub spec fn has_same_crayfish(a: Tank, b: Tank) -> Bool {
  a.crayfish.size == b.crayfish.size and every who, one in a.crayfish {
    other = b.crayfish[who]
    other.body == one.body and (if one.body.soft_ticks > 0 { other.inside == one.inside })
  }
}

pub spec fn has_same_dens(a: Tank, b: Tank) -> Bool {
  a.caves.size == b.caves.size and every which, cave in a.caves { b.caves[which].den == cave.den }
}

// The doorway of the crayfish's home, or 0 if it has none.
pub spec fn doorway_of(tank: Tank, who: Int) -> Int {
  require 0 <= who < tank.crayfish.size

  home = tank.crayfish[who].home else return 0
  if home < tank.caves.size { tank.caves[home].den.doorway } else { 0 }
}

pub proof fn same_dens_give_same_doorways(a: Tank, b: Tank) {
  require is_fairly_housed(a) and is_fairly_housed(b)
  require has_same_crayfish(a, b) and has_same_dens(a, b)
  claim every who in 0..a.crayfish.size { doorway_of(a, who) == doorway_of(b, who) }

  prove every who in 0..a.crayfish.size { doorway_of(a, who) == doorway_of(b, who) } by {
    gets_same_doorway(a, b, who)
  }
}

spec fn goes_before(tank: Tank, other: Int, who: Int) -> Bool {
  0 <= other < tank.crayfish.size
    and (tank.crayfish[other].is_hiding() or outranks(tank.crayfish, other, who))
}

// This goes down the pecking order.
proof fn gets_same_doorway(a: Tank, b: Tank, who: Int) {
  require is_fairly_housed(a) and is_fairly_housed(b)
  require has_same_crayfish(a, b) and has_same_dens(a, b) and 0 <= who < a.crayfish.size
  claim doorway_of(a, who) == doorway_of(b, who)
  decreases (22 - pecking.might(a.crayfish[who].body), who)

  if wants_a_cave(a.crayfish[who]) {
    prove every other in 0..a.crayfish.size {
      if outranks(a.crayfish, other, who) { doorway_of(a, other) == doorway_of(b, other) }
    } by {
      gets_same_doorway(a, b, other)
    }

    does_no_worse(a, b, who)
    does_no_worse(b, a, who)
  }
}

// Those who go before it take as many caves of each doorway in b as in a. So if one was left for it
// in a, then one is in b.
proof fn does_no_worse(a: Tank, b: Tank, who: Int) {
  require is_fairly_housed(a) and is_fairly_housed(b)
  require has_same_crayfish(a, b) and has_same_dens(a, b) and 0 <= who < a.crayfish.size
  require wants_a_cave(a.crayfish[who])
  require every other in 0..a.crayfish.size {
    if goes_before(a, other, who) { doorway_of(a, other) == doorway_of(b, other) }
  }

  spec size = a.crayfish[who].body.size
  claim if doorway_of(a, who) > 0 {
    size <= doorway_of(b, who) and suits_as_well(size, doorway_of(b, who), doorway_of(a, who))
  }

  if doorway_of(a, who) > 0 {
    alike = caves_with(a, doorway_of(a, who))
    if alike.all(cave => goes_before(a, tenant(b, cave), who)) {
      // Then each of those caves has a tenant in b, who lives in a different one of them in a.
      prove every cave in alike { alike.has(home_of(a, tenant(b, cave))) }

      prove every cave in alike { tenant(a, home_of(a, tenant(b, cave))) == tenant(b, cave) }
      pigeonhole(alike, cave => home_of(a, tenant(b, cave)), alike)

      // So in a they fill every one. That can't be, since one of them is this crayfish's home.
      prove false
    }
  }
}

spec fn caves_with(tank: Tank, doorway: Int) -> [Int] {
  opaque

  claim result.all_distinct(cave => cave)
  claim every cave in result {
    0 <= cave < tank.caves.size and tank.caves[cave].den.doorway == doorway
  }

  claim every which, cave in tank.caves {
    if cave.den.doorway == doorway { result.has(which) }
  }

  range_list(0, tank.caves.size).filter(cave => tank.caves[cave].den.doorway == doorway)
}

// These two give -1 for none.
spec fn tenant(tank: Tank, cave: Int) -> Int {
  opaque

  claim result == -1 or (0 <= result < tank.crayfish.size and tank.crayfish[result].home == cave)
  claim every who, one in tank.crayfish {
    if one.home == cave { result == who }
  }

  tank.crayfish.find_where(one => one.home == cave) else -1
}

spec fn home_of(tank: Tank, who: Int) -> Int {
  if 0 <= who < tank.crayfish.size and tank.crayfish[who].home is some(cave) { cave } else { -1 }
}
