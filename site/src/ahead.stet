// What lies ahead in the game that's being played.
import ./rules/timeline
import ./session

pub live left_alone = timeline.of(session.game.aquarium)
