import ../rules/game { Game }
import ./dens

// The whole brood goes for Moe, and then for Ghost.
test "no name covers another or a doorway's number, even in a brawl on a phone" {
  zoom = stage.label_zoom(each(340.0, 684.0))
  var game = Game(:brood)
  for _ in 0..2500 {
    _ = game.tick()
    var tags = game.aquarium.tank.caves.map(cave => Tag("4", dens.plate_of(cave, zoom), zoom))
    for who, it in puppet.cast_for(game.aquarium) {
      tag = for_name("{game.aquarium.tank.crayfish[who].name} · soft", it, zoom, tags)
      expect not tags.any(other => other.overlaps(tag))
      tags.push(tag)
    }
  }
}
