// Spots a driver who needs a word of advice.
import ./car { axles, wheel_radius }
import ./game { Game, parking_reach, ticks_a_second }
import ./network { Network }
import ./plan
import ./street { centimeters }

pub type Trouble = fallen | stranded | left_of_bay | right_of_bay

pub fn trouble_in(game: Game) -> Trouble? {
  // A car that's tipped may have a way out that a level one hasn't.
  claim if result == :stranded { game.car.is_on_road and game.car.angle.abs() < 0.05 }

  car = game.car
  if game.is_parked { return none }
  offset = car.position.x - game.street.bay().x
  if is_on_garage(game) and offset.abs() > parking_reach {
    return if offset < 0.0 { :left_of_bay } else { :right_of_bay }
  }

  if car.velocity.length() > 6.0 { return none }
  is_low = car.position.y - game.street.surface(car.position.x) < 1.7
  if is_low and car.angle.abs() > 0.9 { return :fallen }
  if car.is_on_road and car.is_level() and is_stranded(game) { :stranded } else { none }
}

// Whether to ask the driver if they're stuck, on top of the advice for their `trouble`. A built
// street can trap a car in more ways than `is_stranded` knows, so this goes by time. A driver who's
// stranded or nearly there has already been told what to do.
pub fn may_be_stuck(game: Game, trouble: Trouble?) -> Bool {
  game.street.is_built
    and not game.is_parked
    and game.dry_ticks >= 10 * ticks_a_second
    and trouble is none | some(:fallen)
}

// Whether the car is on its wheels on the garage's roof, even if it hangs over the edge.
fn is_on_garage(game: Game) -> Bool {
  (car, garage) = (game.car, game.street.garage)
  car.is_on_road and car.is_upright() and axles.any(axle => {
    wheel = car.place(axle)
    wheel.y > garage.top and garage.left - wheel_radius < wheel.x < garage.right + wheel_radius
  })
}

// Whether the car is walled in on a level stretch that would have no jet, whatever it settled on
// there. This doesn't ask whether a jet is high enough to be of use.
fn is_stranded(game: Game) -> Bool {
  street = game.street
  x = game.car.position.x
  floor = street.surface(x)
  if game.car.position.y > floor + 1.5 { return false }

  walls = street.blocks().filter(block => block.top > floor)
  left = walls.map(wall => wall.right).filter(edge => edge <= x).max() else 0.0
  right = walls.map(wall => wall.left).filter(edge => edge >= x).min() else street.width

  // A car that's up on something may yet drive off it, and burst a crack or reach the garage.
  paved = street.blocks().filter(block => block.top == floor).sum(block => {
    max(0, centimeters(min(block.right, right) - max(block.left, left)))
  })

  if paved < centimeters(right - left) or right > street.garage.left { return false }

  in_reach = street.landmarks().filter(pipe => left < street.pipes[pipe].x < right)
  not in_reach.any(pipe => at_best(game.network, pipe, in_reach) > 0)
}

// How high a jet could be made by settling on the other holes and the valves that are in reach.
fn at_best(network: Network, jet: Int, in_reach: [Int]) -> Int {
  helpful = in_reach.filter(
    pipe => pipe != jet and match network.fittings[pipe] {
      :hole(:open) => true
      :valve(valve) => (valve == :shut) == network.feeds(pipe, jet)
      else => false
    }
  )

  plan.sketch(network, Set.of(helpful)).height(jet)
}
