// Where a plan writes the height of each jet.
import ../rules/game { Game, jets_of }
import ../rules/network { Network }
import ../rules/street { centimeters, meters }
import ../rules/vector { Vector, xy }
import ../rules/water { Jet }
import ./area { Area, around }
import ./camera { Camera }
import ./pipes
import ./scene
import ./vehicle

// A figure has these sizes in meters, and grows on a screen where its text would be too small.
const usual_size = xy(2.5, 0.95)
const usual_text_size = 0.6
const least_text_pixels = 11.0

const gap = 0.1

pub data Figure { jet: Jet, area: Area }

// It's back in whole centimeters first, so that a height such as 5.15 m rounds as its marker's
// does.
pub fn Figure.words(self) -> Text { "{meters(centimeters(@jet.top - @jet.base)).to_fixed(1)} m" }

pub fn Figure.text_size(self) -> F64 { usual_text_size * @area.size().y / usual_size.y }

// The places don't depend on how far the plan is scrolled, so a drag never makes a figure jump.
pub fn lay_out(camera: Camera, game: Game, sketch: Network) -> List<Figure> {
  // Each jet that the plan would throw has a figure, in the same order.
  claim result.size == jets_of(game.street, sketch).size
  claim every at, figure in result { identical(figure.jet, jets_of(game.street, sketch)[at]) }

  // None of them covers the car, the duck or another figure.
  claim every at, figure in result {
    not vehicle.area_of(game.car).overlaps(figure.area)
      and (game.has_duck or not scene.duck_area(game.street.duck).overlaps(figure.area))
      and every earlier in 0..at { not result[earlier].area.overlaps(figure.area) }
  }

  size = usual_size * max(1.0, least_text_pixels / (usual_text_size * camera.scale))
  jets = jets_of(game.street, sketch)
  var taken = jets.map(jet => around(xy(jet.x, jet.top), xy(1.4, 0.3)))
  taken.push(vehicle.area_of(game.car))
  if not game.has_duck { taken.push(scene.duck_area(game.street.duck)) }
  for pipe in game.street.landmarks() { taken.push(pipes.marker_area(game.street, pipe)) }

  var figures = List<Figure>()
  for jet in jets {
    area = place(jet, size, taken, camera)
    taken.push(area)
    figures.push(Figure { jet, area })
  }

  figures
}

// The free place in line with a jet that's nearest to its top. One in view comes first, even
// if a crowded street leaves none but under its marker.
fn place(jet: Jet, size: Vector, taken: [Area], camera: Camera) -> Area {
  claim every other in taken { not other.overlaps(result) }

  // On a small screen, the figure of a jet by the street's left end would be under the scale.
  x = max(jet.x, size.x / 2.0)
  reach = size.y / 2.0 + gap
  taken
      .flat_map(other => [other.top + reach, other.bottom - reach])
      .map(y => around(xy(x, y), size))
      .filter(area => not taken.any(other => other.overlaps(area)))
      .min_by(area => {
        is_out_of_view = area.top > camera.top or area.bottom < camera.bottom
        distance = (area.center().y - jet.top - reach).abs()
        (is_out_of_view, area.bottom < jet.base, distance.ordered_bits())
      })
    else panic("there's always room above the highest thing")
}
