// The tank. Other files can only read its crayfish, caves, shells and water, so whatever the keeper
// or the animals do goes through the methods here, and has to keep the claims on the type.
import json { Json }
import ./body { Shelter }
import ./cave { Cave, Den }
import ./crayfish { Crayfish, Fate, Shell }
import ./floor { Spot }
import ./laws

pub const cuttlebone_minerals = 30

const ticks_chewing = 20

// `supplied` is all the minerals that have ever gone into the tank, with those that the crayfish
// brought in their shells.
pub type Tank {
  pub readonly crayfish: List<Crayfish>,
  pub readonly caves: List<Cave>,
  pub readonly shells: List<Shell> = [],
  pub readonly water: Int where it >= 0,
  pub readonly supplied: Int,
  pub readonly ticks: Size = 0,
}
  claim laws.everyone_fits(@crayfish, @caves)
  // allow(slow-guard): a tank has five crayfish at most.
  claim laws.nobody_shares(@crayfish)
  // allow(slow-guard): as above.
  claim laws.are_separate_caves(laws.homes_of(@crayfish), @caves)
  // allow(slow-guard): and each of them sheds seven shells at most.
  claim laws.one_shell_for_each_size(@crayfish, @shells)
  // allow(slow-guard): as above.
  claim laws.shells_grow_in_order(@crayfish, @shells)
  claim laws.minerals_in_tank(@water, @crayfish, @shells) == @supplied - laws.on_display(@shells)
  claim every method except [shed_if_ready] { laws.nobody_grew(old @crayfish, @crayfish) }
  claim every method except [shed_if_ready] { laws.nobody_lost_two_claws(old @crayfish, @crayfish) }
  claim every method { laws.caves_protected(old @crayfish, @crayfish) }
  claim every method { laws.display_is_kept(old @shells, @shells) }
  claim every method { laws.casts_are_kept(old @shells, @shells) }
  claim every method except [dissolve_cuttlebone] { @supplied == old @supplied }

pub Tank is Json

pub fn Tank.new(arrivals: [Crayfish], take caves: List<Cave>, water: Size) -> Tank {
  crayfish = arrivals.map(it => Crayfish(it.name, it.morph, it.body, it.spot))
  Tank { crayfish, caves, water, supplied: water + crayfish.sum(it => it.body.minerals_held()) }
}

pub fn Tank.occupant(self, cave: Size) -> Size? { @crayfish.find_where(it => it.inside == cave) }

// A cave with someone soft in it can't be lifted or moved.
pub fn Tank.is_locked(self, cave: Size) -> Bool {
  claim result == any one in @crayfish { one.inside == cave and one.body.soft_ticks > 0 }

  @crayfish.any(it => it.inside == cave and it.body.is_soft())
}

pub fn Tank.shelter_of(self, who: Size) -> Shelter {
  require who < @crayfish.size
  claim never panics
  claim (result == :open) == (@crayfish[who].inside is none)
  claim if @crayfish[who].inside is some(cave) {
    (result == :roomy) == (@caves[cave].den.doorway > @crayfish[who].body.size)
  }

  cave = @crayfish[who].inside else return :open
  @caves[cave].shelter_for(@crayfish[who].body.size)
}

// A crayfish whose home has room to grow holds off its molt anywhere else, even in another cave.
pub fn Tank.holds_off(self, who: Size) -> Bool {
  require who < @crayfish.size

  one = @crayfish[who]
  home = one.home else return false
  one.inside != home and @caves[home].shelter_for(one.body.size) == :roomy
}

// Returns false if the crayfish has no appetite.
pub fn Tank.feed(edit self, who: Size) -> Bool {
  if not @crayfish[who].body.has_appetite() { return false }
  @crayfish[who].body.eat()
  @crayfish[who].busy_ticks = ticks_chewing
  true
}

pub fn Tank.dissolve_cuttlebone(edit self) {
  @water += cuttlebone_minerals
  @supplied += cuttlebone_minerals
}

// Only a shell that's still lying on the gravel has a fate to settle, and only one that's eaten
// gives its minerals to the water.
pub fn Tank.settle_shell(edit self, which: Size, fate: Fate) -> Bool {
  claim result == (old @shells[which].fate is :fresh | :left)
  claim if result { @shells[which].fate == fate } else { identical(self, old self) }
  claim @water
    == old @water + (if result and fate == :eaten { 10 * @shells[which].size } else { 0 })
  claim @crayfish == old @crayfish

  if not @shells[which].is_lying() { return false }
  if fate == :eaten { @water += @shells[which].minerals() }
  @shells[which].fate = fate
  @shells[which].since = @ticks
  true
}

// Lifting a cave turns out whoever is in it. Returns false if it's locked.
pub fn Tank.replace_cave(edit self, which: Size, replacement: Cave) -> Bool {
  if @is_locked(which) { return false }
  if @occupant(which) is some(who) { @crayfish[who].inside = none }
  @caves[which] = replacement
  true
}

// The homes are given out all at once, so that two crayfish can trade.
pub fn Tank.set_homes(edit self, homes: [Size?]) {
  proved require homes.size == @crayfish.size and laws.are_separate_caves(homes, @caves)
  claim identical(self, Tank { ..old self, crayfish: @crayfish })
  claim every who, one in old @crayfish { @crayfish[who] == Crayfish { ..one, home: homes[who] } }

  for who, edit one in @crayfish { one.home = homes[who] }
}

// Returns false if the cave is taken, or its doorway is too narrow.
pub fn Tank.enter(edit self, who: Size, cave: Size) -> Bool {
  if @crayfish[who].inside is not none or @occupant(cave) is not none { return false }
  if not @caves[cave].admits(@crayfish[who].body.size) { return false }
  @crayfish[who].inside = cave
  @crayfish[who].spot = @caves[cave].doorstep()
  true
}

// Nothing gets a soft crayfish out of its cave.
pub fn Tank.walk(edit self, who: Size, spot: Spot) {
  if @crayfish[who].is_hiding() { return }
  @crayfish[who].inside = none
  @crayfish[who].spot = spot
}

// Returns false if the victim is sheltered or hard, or has no claw that can be pulled off.
pub fn Tank.pinch(edit self, victim: Size) -> Bool {
  spec was = old @crayfish[victim]
  claim result == (was.inside is none and was.body.can_lose_claw())
  claim if result {
    body.lost_a_claw(was.body, @crayfish[victim].body)
  } else {
    identical(self, old self)
  }

  if not @crayfish[victim].is_exposed() { return false }
  @crayfish[victim].body.lose_claw()
  true
}

// Lets a tick go by in one crayfish's body, and has it take up a mineral if it wants one.
pub fn Tank.nourish(edit self, who: Size) {
  edit one = @crayfish[who]
  one.body.live_a_tick()
  one.busy_ticks = max(one.busy_ticks - 1, 0)
  if one.body.wants_minerals() and @water > 0 {
    one.body.store_mineral()
    @water -= 1
  }
}

pub fn Tank.count_tick(edit self) { @ticks += 1 }

// This is the only way to a molt, and the choice is the crayfish's own.
pub fn Tank.shed_if_ready(edit self, who: Size) -> Bool {
  require who < @crayfish.size
  spec was = old @crayfish[who]
  claim result == (was.body.chooses_to_shed(old @shelter_of(who)) and not old @holds_off(who))
  claim if result {
    body.has_molted(was.body, @crayfish[who].body)
  } else {
    identical(self, old self)
  }

  claim if result {
    @shells.size == old @shells.size + 1
      and laws.is_cast_of(@shells[old @shells.size], who, was.body)
  }

  claim @crayfish.size == old @crayfish.size
  claim every other in 0..@crayfish.size {
    other == who or @crayfish[other] == old @crayfish[other]
  }

  // It stays in its cave if, and only if, the doorway has room for its new size.
  claim if was.inside is some(cave) {
    (@crayfish[who].inside == cave) == (@crayfish[who].body.size <= @caves[cave].den.doorway)
  }

  if @holds_off(who) { return false }
  shelter = @shelter_of(who)
  edit one = @crayfish[who]
  if not one.body.chooses_to_shed(shelter) { return false }
  @shells.push(one.cast_shell(who, @ticks))
  one.body.molt()
  if shelter != :roomy { one.inside = none }
  true
}
