// The game that's being played.
import ./rules/game { Game }
import ./rules/streets { streets }

pub var game = Game(streets[0])
