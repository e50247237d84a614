// One whole picture of a game, from the back to the front.
import ../rules/game { Game }
import ./brush { Brush }
import ./camera { Camera }
import ./solids
import ./town

// `time` is in seconds, and only moves things that are decoration.
pub fn draw(brush: Brush, camera: Camera, game: Game, time: F64) {
  town.draw(brush, camera, game.street, time)
  solids.draw(brush, camera, game.street)
}
