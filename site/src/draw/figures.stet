// Where a plan writes the height of each jet.
import ../rules/game { Game, jets_of }
import ../rules/network { Network }
import ../rules/vector { xy }
import ../rules/water { Jet }
import ./area { Area, around }
import ./camera { Camera }

pub data Figure { jet: Jet, area: Area }

pub fn Figure.words(self) -> Text { "{(@jet.top - @jet.base).to_fixed(1)} m" }

pub fn Figure.text_size(self) -> F64 { @area.size().y * 0.6 / 0.95 }

pub fn lay_out(_camera: Camera, game: Game, sketch: Network) -> List<Figure> {
  jets_of(game.street, sketch).map(jet => {
    Figure { jet, area: around(xy(jet.x, jet.top + 0.725), xy(2.5, 0.95)) }
  })
}
