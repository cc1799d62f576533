// The puppets and the flourishes: all that moves on the screen and isn't part of the game.
import ./art/flourish { Flourish, Kind }
import ./art/pen { Point }
import ./art/puppet { Puppet }
import ./art/stage
import ./rules/aquarium { Aquarium }
import ./rules/event { Event }
import ./rules/tank { Tank }

pub var puppets = List<Puppet>()
pub var flourishes = List<Flourish>()

// The clock by which plants sway and feelers wave. It stands still for anyone who has asked their
// device for less motion.
pub var idle_seconds = 0.0

pub fn start_over(aquarium: Aquarium) {
  @puppets = puppet.cast_for(aquarium)
  @flourishes = []
}

pub fn advance(aquarium: Aquarium, seconds: F64) {
  if not Window.matches_media("(prefers-reduced-motion: reduce)") { @idle_seconds += seconds }
  for who in 0..@puppets.size { @puppets[who].follow(aquarium, who, seconds) }
  for edit each_one in @flourishes { each_one.seconds += seconds }
  @flourishes.retain(it => not it.is_over())
}

pub fn add(kind: Kind, at: Point) { @flourishes.push(Flourish { kind, at }) }
pub fn add_over(who: Size, kind: Kind) { add(kind, @puppets[who].position) }

pub fn mark(event: Event, tank: Tank) {
  match event {
    :pinched(who, _) => {
      one = tank.crayfish[who]
      add_over(who, :lost_claw(one.morph, F64(one.body.size)))
      add_over(who, :words("Pinched!"))
    }
    :regrew(who, 0) => add_over(who, :words("Whole again!"))
    :hardened(who) => add_over(who, :words("Hard again"))
    :grew_up(who) => add_over(who, :words("Fully grown!"))
    :evicted(who, _) => add_over(who, :words("Lost its cave"))
    :shell_eaten(which, _) => {
      shell = tank.shells[which]
      add(:silt, stage.point_of(shell.spot))
      add(:words("+{shell.minerals()} minerals"), stage.point_of(shell.spot))
    }
    :shell_displayed(which) =>
      add(:words("To the cabinet"), stage.point_of(tank.shells[which].spot))
    else => {}
  }
}
