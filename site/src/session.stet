// The game that's being played.
import ./rules/game { Game }

pub var game = Game(:lodgers)

pub live tank = @game.aquarium.tank
