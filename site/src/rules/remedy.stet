// The change of doorways that the keeper would do best to make, for a crayfish that lacks room to
// molt. It's found by trying each change on a copy of the tank, and letting the crayfish choose.
import ./cave { Cave, Den }
import ./outlook { outlook_of }
import ./pecking
import ./tank { Tank }

// `dens` has a den for every cave, changed or not, and `losers` are those who would lose their room.
pub data Remedy { who: Size, dens: List<Den>, losers: List<Size> }

pub fn best_remedy(tank: Tank) -> Remedy? {
  remedies(tank).min_by(
    it => (outlook.ticks_until_molt(tank, it.who), it.losers.size, presses(tank, it.dens))
  )
}

// Every change that gives someone room, and takes it only from those who are less full.
fn remedies(tank: Tank) -> List<Remedy> {
  var found = List<Remedy>()
  had_room = those_with_room(tank)
  for dens in layouts(tank) {
    have_room = those_with_room(refitted(copy tank, dens))
    losers = had_room.filter(who => not have_room.has(who))
    for who in have_room {
      if not had_room.has(who) and losers.all(loser => fill(tank, loser) < fill(tank, who)) {
        found.push(Remedy { who, dens, losers })
      }
    }
  }

  found
}

// Every choice of dens that leaves the locked caves as they are.
fn layouts(tank: Tank) -> List<List<Den>> {
  var so_far: List<List<Den>> = [[]]
  for which, cave in tank.caves {
    choices = Den.all.filter(den => den == cave.den or not tank.is_locked(which))
    so_far = so_far.flat_map(start => choices.map(den => start + [den]))
  }

  so_far
}

fn refitted(take tank: Tank, dens: [Den]) -> Tank {
  for which, den in dens { _ = tank.replace_cave(which, Cave { ..tank.caves[which], den }) }
  pecking.choose_homes(edit tank)
  tank
}

fn those_with_room(tank: Tank) -> List<Size> {
  List<Size>.filled_by(tank.crayfish.size, who => who).filter(who => outlook_of(tank, who) is :safe(_))
}

// Meals that are still being digested count in full, even past 100%.
fn fill(tank: Tank, who: Size) -> Int {
  tank.crayfish[who].body.fullness + tank.crayfish[who].body.belly
}

fn presses(tank: Tank, dens: [Den]) -> Int {
  List.filled_by(dens.size, which => (dens[which].doorway - tank.caves[which].den.doorway).abs()).sum()
}
