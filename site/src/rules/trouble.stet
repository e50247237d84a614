// Spots a driver who needs a word of advice.
import ./game { Game }

pub type Trouble = fallen | stranded

pub fn trouble_in(game: Game) -> Trouble? {
  car = game.car
  if game.is_parked or car.velocity.length() > 6.0 { return none }
  is_low = car.position.y - game.street.surface(car.position.x) < 1.7
  if is_low and car.angle.abs() > 0.9 { return :fallen }
  if car.is_on_road and is_stranded(game) { :stranded } else { none }
}

// Whether the car is walled in on a stretch of road that has no jet and no valve. This misses
// some dead ends, such as a jet that's too low to be of use.
fn is_stranded(game: Game) -> Bool {
  street = game.street
  x = game.car.position.x

  // A car that's up on something may yet drive off it, and burst a crack.
  if game.car.position.y > 1.5 { return false }

  walls = street.blocks().filter(block => block.top > 0.0)
  left = walls.map(wall => wall.right).filter(edge => edge <= x).max() else 0.0
  right = walls.map(wall => wall.left).filter(edge => edge >= x).min() else street.width
  not street.landmarks().any(pipe => {
    is_useful = game.network.height(pipe) > 0 or game.network.fittings[pipe] is :valve(_)
    is_useful and left < street.runs[pipe].x < right
  })
}
