// Everything in a game that the car can meet, from the back to the front.
import ../rules/game { Game }
import ../rules/network { Network }
import ../rules/vector { Vector, xy }
import ./area { Area, around }
import ./brush { Brush, ink }
import ./camera { Camera }
import ./jets
import ./pipes
import ./solids
import ./vehicle

const stopped_opacity = 0.16

// `sketch` is the network as it's planned, or else the game's own. `time` is in seconds, and only
// moves things that are decoration.
pub fn draw(brush: Brush, camera: Camera, game: Game, sketch: Network, time: F64) {
  // The cutaway shows the game's own network.
  claim pipes.draw called
  claim before pipes.draw(_, street, network, _) {
    identical(street, game.street) and identical(network, game.network)
  }

  // The jets that are drawn are exactly those that the network is throwing.
  claim jets.draw.calls.size == game.jets().size
  claim before jets.draw(_, jet, hits, _) {
    identical(game.jets().get(jets.draw.calls.size), some(jet)) and identical(hits, game.hits())
  }

  solids.draw(brush, camera, game.street)
  pipes.draw(brush, game.street, game.network, time)

  if not game.is_parked { draw_bay_arrow(brush, game.street.bay(), time) }

  hits = game.hits()
  for jet in game.jets() {
    opacity = if sketch.height(jet.pipe) > 0 { 1.0 } else { stopped_opacity }
    brush.faded(opacity, () => jets.draw(brush, jet, hits, time))
  }
}

// These go in front of the rest, and of a plan's lines.
pub fn draw_car_and_duck(brush: Brush, game: Game, time: F64) {
  if not game.has_duck { draw_duck(brush, game.street.duck, time) }
  vehicle.draw(brush, game.car, not game.hits().is_empty(), time)
}

pub fn draw_bay_arrow(brush: Brush, bay: Vector, time: F64) {
  brush.at(bay + xy(0.0, 1.0 + 0.15 * (time * 3.0).sin()), 0.0, () => {
    brush.polygon("#ffd23f", [xy(0.0, 0.0), xy(0.45, 0.55), xy(-0.45, 0.55)])
    brush.box("#ffd23f", -1.9, 0.5, 3.8, 0.95, radius: 0.3)
    brush.text(ink, "PARK HERE", xy(0.0, 0.95), 0.56, room: 3.4)
  })
}

// The duck and its balloon, however they sway.
pub fn duck_area(center: Vector) -> Area { around(center + xy(0.0, 0.6), xy(1.6, 2.7)) }

// The duck hangs from a balloon.
pub fn draw_duck(brush: Brush, center: Vector, time: F64) {
  brush.at(center + xy(0.0, 0.12 * (time * 2.0).sin()), 0.08 * (time * 1.3).sin(), () => {
    brush.line("#ffffffcc", 0.04, [xy(0.0, 0.0), xy(0.0, 1.0)])
    brush.oval("#ff6fa5", xy(0.0, 1.35), 0.36, 0.44)
    brush.oval("#ffffff88", xy(-0.12, 1.5), 0.07, 0.11)
    brush.polygon("#ffd23f", [xy(0.3, -0.2), xy(0.68, 0.18), xy(0.1, 0.0)])
    brush.stroke(ink, 0.06)
    brush.oval("#ffd23f", xy(0.0, -0.18), 0.52, 0.34)
    brush.stroke(ink, 0.06)
    brush.oval("#ff7a33", xy(-0.58, 0.17), 0.18, 0.08)
    brush.disc("#ffd23f", xy(-0.26, 0.22), 0.27)
    brush.stroke(ink, 0.06)
    brush.disc(ink, xy(-0.34, 0.28), 0.045)
    brush.oval("#f2b134", xy(0.1, -0.18), 0.24, 0.14)
  })
}
