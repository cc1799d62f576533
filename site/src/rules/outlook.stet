// How a crayfish stands for its next molt, judged only by the tank as it is now. timeline.stet has
// what will really happen.
import ./body { Shelter }
import ./laws
import ./positions { positions_of }
import ./tank { Tank }

// `rival` is a crayfish that has a cave which would have done.
pub type Outlook =
  | grown
  | hiding(cave: Size)
  | exposed
  | hardening_outside
  | safe(cave: Size)
  | too_tight(cave: Size)
  | homeless(rival: Size?)

// It's hard, has growing left to do, and has a home whose doorway is at least one size up.
pub spec fn has_room(tank: Tank, who: Int) -> Bool {
  if not 0 <= who < tank.crayfish.size { return false }
  one = tank.crayfish[who]
  home = one.home else return false
  one.body.soft_ticks == 0
    and one.body.is_growing()
    and tank.caves[home].den.doorway > one.body.size
}

pub fn outlook_of(tank: Tank, who: Size) -> Outlook {
  require who < tank.crayfish.size
  claim (result is :safe(_)) == has_room(tank, who)
  claim never panics

  one = tank.crayfish[who]
  if one.body.is_grown() { return :grown }
  if one.is_exposed() { return :exposed }
  if one.body.is_soft() { return :hiding(one.inside else return :hardening_outside) }
  cave = one.home else return :homeless(rival_of(tank, who))
  if home_shelter(tank, who) == :roomy { :safe(cave) } else { :too_tight(cave) }
}

// One whose card says "Room to molt" sheds in the cave that the card names, and stays inside it.
pub spec fn keeps_its_promise(was: Tank, now: Tank) -> Bool {
  now.crayfish.size == was.crayfish.size and every who, one in was.crayfish {
    has_shed = now.crayfish[who].body.size != one.body.size
    if has_shed and outlook_of(was, who) is :safe(cave) {
      one.inside == cave and now.crayfish[who].inside == cave
    }
  }
}

pub fn home_shelter(tank: Tank, who: Size) -> Shelter {
  one = tank.crayfish[who]
  tank.caves[one.home else return :open].shelter_for(one.body.size)
}

// Whoever has the snuggest of the caves in which this crayfish could have molted safely.
fn rival_of(tank: Tank, who: Size) -> Size? {
  size = tank.crayfish[who].body.size
  positions_of(tank.caves)
    .filter(cave => tank.caves[cave].admits(size + 1))
    .sorted_by(cave => tank.caves[cave].den.doorway)
    .filter_map(cave => tank.crayfish.find_where(other => other.home == cave))
    .first()
}

// How long until it's full enough to shed in the home that it has now.
pub fn ticks_until_molt(tank: Tank, who: Size) -> Int {
  require who < tank.crayfish.size
  claim never panics

  tank.crayfish[who].body.ticks_until_filled_to(home_shelter(tank, who).sheds_at)
}

// It would shed now if it were home.
pub fn is_going_home_to_shed(tank: Tank, who: Size) -> Bool {
  tank.holds_off(who) and tank.crayfish[who].body.chooses_to_shed(:roomy)
}

// How many more minerals the crayfish that are storing them want than there are in the water.
pub fn mineral_shortfall(tank: Tank) -> Int {
  claim result == max(laws.minerals_wanted(tank.crayfish) - tank.water, 0)

  wanted = tank.crayfish
    .filter(one => one.body.wants_minerals())
    .sum(one => one.body.minerals_needed() - one.body.stored)

  max(wanted - tank.water, 0)
}

pub fn is_short_of_minerals(tank: Tank, who: Size) -> Bool {
  tank.crayfish[who].body.wants_minerals() and mineral_shortfall(tank) > 0
}
