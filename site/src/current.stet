// The game in play. Only this file can change its var, and no claim can say how it does, so keep
// the file this small. app.stet claims who may call `replace`.
import ./rules/event { Event }
import ./rules/game { Game, Move }
import ./rules/play { Play }
import ./saves

pub var play = Play(saves.saved_game)

pub fn make(move: Move) -> Bool { @play.make(move) }
pub fn tick() -> List<Event> { @play.tick() }
pub fn replace(take game: Game) { @play = Play(game) }
