import random
import ./car { Controls, Side }
import ./edits { random_street }
import ./game { Game, ticks_a_second }
import ./ground { deepest_corner }
import ./pilot { drive, routes }
import ./vector { Vector }
import ./water { stream_offsets }

test "every street can be finished with its duck, within its par time" {
  expect routes.size == streets.size
  number = each(0..streets.size)
  var game = Game(streets[number])
  expect drive(edit game, routes[number]) is none
  expect game.is_parked and game.has_duck
  expect game.ticks <= game.street.par_seconds * ticks_a_second
}

// Records and links outlive a version of the game, and mean nothing if its physics changes.
test "the test driver finishes each street at the very tick and place that it always has" {
  endings = [
    (1113, 31.366755402137173),
    (1825, 30.833687418932378),
    (3021, 44.041573959613444),
    (2703, 38.27612250659469),
    (3476, 44.13130578176022),
    (3672, 45.48338614468528),
    (1911, 40.22245439504753),
    (4591, 49.537412883918066),
  ]
  number = each(0..streets.size)
  var game = Game(streets[number])
  _ = drive(edit game, routes[number])
  expect (game.ticks, game.car.position.x) == endings[number]
}

test "wild drives end at the very places that they always have" {
  set_time_limit(120s)
  expect streets.sum(street => drive_wildly(street, 5)) == 457.1098797995304
}

test "the middle streets can't be finished by skipping their plumbing" {
  number = each(1, 2, 3, 4, 5, 7)
  var game = Game(streets[number])
  _ = drive(edit game, routes[number].filter(move => move is :ride(_) | :park))
  expect not game.is_parked
}

test "every car starts afloat, and stays so until its driver moves" {
  var game = Game(streets[each(0..streets.size)])
  for _ in 0..10 * ticks_a_second { expect game.tick(Controls {}).is_empty() }
  expect game.hits().size == 5 and not game.car.is_on_road
}

// The more leaks there are, the lower the jets, so this is the worst that a player can do.
test "even with everything open, every hole has a jet to show for it" {
  var network = streets[each(0..streets.size)].network()
  for pipe in 0..network.pipes.size {
    if network.fittings[pipe] == :valve(:shut) { network.press(pipe) }
    network.strike(pipe)
  }

  for pipe, fitting in network.fittings {
    expect (network.height(pipe) > 0) == (fitting is :hole(_))
  }
}

test "no jet comes up through a wall, and no two markers overlap" {
  street = streets[each(0..streets.size)]
  mouths = street.landmarks().map(pipe => street.mouth(pipe))
  for at, mouth in mouths {
    expect street.surface(mouth.x - 1.0) == mouth.y and street.surface(mouth.x + 1.0) == mouth.y
    if at > 0 { expect mouth.x - mouths[at - 1].x >= 3.5 }
  }
}

// Whether a point is inside the car, by more than rounding could account for.
fn is_inside(point: Vector, outline: [Vector]) -> Bool {
  for at, a in outline {
    if (point - a).cross(outline[(at + 1) % outline.size] - a) > -1e-9 { return false }
  }

  true
}

test "however wildly it's driven, no stream gets into the car without hitting it" {
  drive_wildly(streets[each(0..streets.size)], 20)
}

test "nor does one on a built street, where the car also starts afloat" (seed: u32) {
  street = random_street(seed).street()
  var game = Game(street)
  for _ in 0..5 * ticks_a_second { _ = game.tick(Controls {}) }
  expect game.hits().size == 5 and game.network == street.network()
  drive_wildly(street, 1)
}

// Returns the sum of the places where the attempts ended.
fn drive_wildly(street: Street, attempts: Int) -> ignorable F64 {
  var rng = random.new(1), endings = 0.0
  for _ in 0..attempts {
    var game = Game(street)
    for _ in 0..30 {
      controls = Controls {
        lean: Side.all[rng.below(3)],
        wheels: Side.all[rng.below(3)],
        is_sunroof_open: rng.below(3) == 0,
      }

      for _ in 0..20 + rng.below(150) {
        _ = game.tick(controls)
        expect_no_stream_is_missed(game)
        expect 0.0 < game.car.position.x < street.width and game.car.position.y > 0.0
        expect deepest_corner(game.car, street.blocks()) <= 0.3
      }
    }

    endings += game.car.position.x
  }

  endings
}

fn expect_no_stream_is_missed(game: Game) {
  (outline, hits) = (game.car.outline(), game.hits())
  for jet in game.jets() {
    for offset in stream_offsets {
      // The car is likeliest to be missed at the very bottom or top of a stream.
      for y in [jet.base, min(max(game.car.position.y, jet.base), jet.top), jet.top] {
        drop = xy(jet.x + offset, y)
        if is_inside(drop, outline) {
          expect hits.any(hit => hit.point.x == drop.x and hit.point.y <= drop.y)
        }
      }
    }
  }
}
