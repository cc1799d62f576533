// A crayfish's life as its shelf in the cabinet tells it, with one place for each size.
import ./body
import ./crayfish { Shell }
import ./tank { Tank }

pub type Relic = kept(Shell) | eaten | in_the_tank | still_worn | to_come

pub data Stage { key size: Int, relic: Relic }

pub fn life_of(tank: Tank, who: Size) -> List<Stage> {
  require who < tank.crayfish.size
  claim never panics

  one = tank.crayfish[who]
  last_size = max(body.adult_size, one.body.size + one.body.molts_until_whole())
  List.filled_by(last_size - one.first_size + 1, i => {
    Stage { size: one.first_size + i, relic: relic_of(tank, who, one.first_size + i) }
  })
}

fn relic_of(tank: Tank, who: Size, size: Int) -> Relic {
  shell = tank.shells.first_where(it => it.owner == who and it.size == size) else {
    return if size == tank.crayfish[who].body.size { :still_worn } else { :to_come }
  }

  match shell.fate {
    :displayed => :kept(shell)
    :eaten => :eaten
    :fresh | :left => :in_the_tank
  }
}
