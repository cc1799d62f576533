// A crayfish's life as its shelf in the cabinet tells it, with one place for each size.
import ./body { Claw, ShellSize }
import ./crayfish { Morph, Shell }
import ./tank { Tank }

pub type Relic = kept(Shell) | eaten | in_the_tank | still_worn | to_come

pub data Stage { size: ShellSize, relic: Relic }

// The claws are those of the shell that's still worn.
pub data Shelf { name: Text, morph: Morph, left_claw: Claw, right_claw: Claw, stages: List<Stage> }

pub fn shelves_of(tank: Tank) -> List<Shelf> {
  claim never panics

  List.filled_by(tank.crayfish.size, who => {
    one = tank.crayfish[who]
    Shelf {
      name: one.name,
      morph: one.morph,
      left_claw: one.body.left_claw,
      right_claw: one.body.right_claw,
      stages: life_of(tank, who),
    }
  })
}

pub fn life_of(tank: Tank, who: Size) -> List<Stage> {
  require who < tank.crayfish.size
  claim never panics

  one = tank.crayfish[who]
  last_size = max(body.adult_size, one.body.size + one.body.molts_until_whole())
  List.filled_by(last_size - one.first_size + 1, i => {
    Stage { size: one.first_size + i, relic: relic_of(tank, who, one.first_size + i) }
  })
}

fn relic_of(tank: Tank, who: Size, size: Int) -> Relic {
  shell = tank.shells.first_where(it => it.owner == who and it.size == size) else {
    return if size == tank.crayfish[who].body.size { :still_worn } else { :to_come }
  }

  match shell.fate {
    :displayed => :kept(shell)
    :eaten => :eaten
    :fresh | :left => :in_the_tank
  }
}
