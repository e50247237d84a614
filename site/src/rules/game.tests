import math
import random
import ../words
import ./car { Side, ride_height }
import ./ground { Block, deepest_corner }
import ./layout { Obstacle, changed, copy_of }
import ./plan
import ./street { StreetObstacle, StreetPipe }

// From the left it has a valve, two holes, a crack and a hole on a terrace.
const yard = Street {
  name: "Yard",
  tip: "",
  hour: :noon,
  width: 50.0,
  pump_x: 0.0,
  supply: 1000,
  pipes: [
    StreetPipe { from: 0, x: 4.0, depth: 2.0, loss: 100, fitting: :valve(:open) },
    StreetPipe { from: 0, x: 10.0, depth: 2.0, loss: 20 },
    StreetPipe { from: 1, x: 16.0, depth: 2.0, loss: 20 },
    StreetPipe { from: 2, x: 24.0, depth: 2.0, loss: 20, fitting: :crack },
    StreetPipe { from: 3, x: 32.0, depth: 2.0, loss: 20 },
  ],
  obstacles: [
    StreetObstacle { look: :terrace, block: Block { left: 29.0, right: 35.0, top: 2.0 } },
  ],
  garage: Block { left: 40.0, right: 50.0, top: 8.0 },
  start: 1,
  duck: xy(20.0, 3.0),
  par_seconds: 10,
}

const sink = Controls { is_sunroof_open: true }

fn with_car_at(x: F64, y: F64) -> Game { Game { ..Game(yard), car: Car { position: xy(x, y) } } }

// Plays for a while, and returns all that happened but the bumps.
fn play(edit game: Game, controls: Controls, seconds: F64) -> List<Event> {
  var events = List<Event>()
  for _ in 0..(seconds * 120.0).to_int_clamped() { events.append(game.tick(controls)) }
  events.filter(event => event is not :bumped(_))
}

fn tops(game: Game) -> List<Text> { game.jets().map(jet => "{jet.x}: {jet.top.to_fixed(1)}") }

test "the jets stand where their holes are, as high as the network says" {
  expect tops(Game(yard)) == ["10: 6.4", "16: 6.0", "32: 5.6"]
  expect Game(yard).jets()[2].base == 2.0
  expect yard.landmarks().map(pipe => yard.label(pipe)) == ["1", "A", "B", "C", "D"]
}

test "a fitting comes out on top of whatever stands over it" {
  expect [28.9, 29.0, 35.0, 35.1, 45.0].map(x => yard.surface(x)) == [0.0, 2.0, 2.0, 0.0, 8.0]
  expect yard.network().pipes.map(pipe => pipe.elevation) == [0, 0, 0, 0, 200]
}

test "nothing happens, and the clock waits, until the driver does something" {
  var game = Game(yard)
  expect play(edit game, Controls {}, 10.0).is_empty() and game.ticks == 0
  _ = play(edit game, sink, 0.5)
  _ = play(edit game, Controls {}, 0.5)
  expect game.ticks == 120
}

test "sinking onto a hole blocks it, and the other jets rise" {
  var game = Game(yard)
  expect play(edit game, sink, 5.0) == [:blocked(1)]
  expect tops(game) == ["16: 7.2", "32: 6.8"]
}

test "driving over a hole doesn't block it" {
  var game = with_car_at(20.0, ride_height)
  expect play(edit game, Controls { ..sink, wheels: :left }, 3.0).is_empty()
  expect game.car.position.x < 9.0
}

test "a car that's on its roof doesn't turn a valve or block a hole" {
  var game = Game { ..Game(yard), car: Car { position: xy(each(4.0, 10.0), 1.0), angle: 3.1 } }
  game.network.press(0)
  expect play(edit game, sink, 4.0).is_empty()
}

test "a car whose roof has sunk a little into the road is still hit by the jet under it" {
  game = Game { ..Game(yard), car: Car { position: xy(10.0, 0.94), angle: math.pi } }
  expect game.car.outline().any(corner => corner.y < 0.0)
  expect game.hits().size == 5
}

test "a car that just misses a jet moves exactly as it would with the water off" {
  (x, y) = each((7.95, 4.0), (12.05, 4.0), (10.0, 9.0), (7.95, ride_height))
  var wet = with_car_at(x, y), dry = with_car_at(x, y)
  dry.network.press(0)
  for _ in 0..90 {
    expect wet.hits().is_empty() and not wet.jets().is_empty() and dry.jets().is_empty()
    _ = wet.tick(Controls {})
    _ = dry.tick(Controls {})
    expect wet.car == dry.car
  }
}

test "two jets hold up a car that lies across them" {
  var street = copy yard
  street.pipes[2].x = 12.6
  var game = Game { ..Game(street), car: Car { position: xy(11.3, 3.0) } }
  expect game.hits().map(hit => hit.jet.pipe) == [1, 1, 1, 1, 2, 2, 2, 2]
  _ = play(edit game, Controls {}, 0.2)
  expect game.car.position.y > 3.3 and game.car.angle.abs() < 0.02
}

test "a hard landing bursts a crack, which lifts the car" {
  var game = with_car_at(24.5, 5.5)
  expect play(edit game, Controls {}, 6.0) == [:burst(3)]
  expect tops(game) == ["10: 5.2", "16: 4.6", "24: 4.2", "32: 4.0"]
  expect game.car.position.y > 3.5
}

test "a soft landing on a crack, or a hard one far from it, opens nothing" {
  var game = each(with_car_at(24.0, 4.0), with_car_at(26.8, 9.0))
  expect play(edit game, Controls {}, 4.0).is_empty()
}

test "a fall of 3.7 m is a hard landing, and one of 3.3 m isn't" {
  var hard = with_car_at(24.0, ride_height + 3.7), soft = with_car_at(24.0, ride_height + 3.3)
  expect play(edit hard, Controls {}, 2.0) == [:burst(3)]
  expect play(edit soft, Controls {}, 2.0).is_empty()
}

test "a hard landing reaches a crack 2.3 m away, on either side, and not one 2.5 m away" {
  side = each(-1.0, 1.0)
  var near = with_car_at(24.0 + side * 2.3, 5.5), far = with_car_at(24.0 + side * 2.5, 5.5)
  expect play(edit near, Controls {}, 2.0).has(:burst(3))
  expect not play(edit far, Controls {}, 2.0).has(:burst(3))
}

test "a hard landing on the roof or the nose counts too" {
  angle = each(math.pi, 1.6, -1.6)
  var game = Game { ..Game(yard), car: Car { position: xy(24.0, 6.5), angle } }
  expect play(edit game, Controls {}, 1.5) == [:burst(3)]
}

test "a hard landing opens a crack or a plug that's cut off, and no water comes of it yet" {
  (x, pipe) = each((24.0, 3), (10.0, 1))
  var game = with_car_at(x + 2.0, 5.5)
  game.network.press(0)
  game.network.press(1)
  expect play(edit game, Controls {}, 3.0) == [:burst(pipe)]
  expect game.network.fittings[pipe] == :hole(:open) and game.jets().is_empty()
}

test "one hard landing opens everything that's in reach" {
  var street = copy yard
  street.pipes[3].x = 13.5
  street.pipes[2].x = 21.0
  var game = Game { ..Game(street), car: Car { position: xy(11.75, 5.5) } }
  game.network.press(1)
  expect play(edit game, Controls {}, 1.2) == [:burst(1), :burst(3)]
}

test "it takes 0.7 s of rest to block a hole, even one that's cut off" {
  var game = with_car_at(11.0, ride_height)
  game.network.press(0)
  expect play(edit game, Controls {}, 0.65).is_empty()
  expect play(edit game, Controls {}, 0.1) == [:blocked(1)]
}

test "a car that's rolling or tipped up hasn't begun to settle" {
  (speed, angle, is_settling) =
    each((0.6, 0.0, true), (1.1, 0.0, false), (0.0, 0.3, true), (0.0, 0.4, false))

  // The lower wheel is just touching the road.
  height = 0.39 + 0.5 * angle.cos() + 0.95 * angle.sin()
  car = Car { position: xy(4.0, height), velocity: xy(speed, 0.0), angle }
  var game = Game { ..Game(yard), car }
  _ = game.tick(Controls {})
  expect game.car.is_on_road and (game.spot == :fitting(0)) == is_settling
}

test "resting beside a hole, or on a crack, changes nothing" {
  var game = with_car_at(each(11.3, 8.7, 24.0), ride_height)
  game.network.press(0)
  expect play(edit game, Controls {}, 3.0).is_empty()
}

test "a hard landing knocks a plug out" {
  var game = with_car_at(10.0, 8.0)
  game.network.press(1)
  expect play(edit game, Controls {}, 4.0) == [:burst(1)]
}

test "resting on a valve turns it once, and coming back turns it again" {
  var game = with_car_at(4.0, 1.5)
  expect play(edit game, Controls {}, 6.0) == [:turned(0)]
  expect game.jets().is_empty()
  _ = play(edit game, Controls { wheels: :right }, 0.7)
  _ = play(edit game, Controls {}, 1.0)
  _ = play(edit game, Controls { wheels: :left }, 0.7)
  expect play(edit game, Controls {}, 2.0) == [:turned(0)]
  expect game.network == yard.network()
}

test "shuffling about on a valve doesn't turn it back" {
  var game = with_car_at(4.0, 1.5)
  _ = play(edit game, Controls {}, 2.0)
  _ = play(edit game, Controls { wheels: :right }, 0.2)
  expect play(edit game, Controls {}, 2.0).is_empty()
}

test "the duck is found once" {
  var game = with_car_at(20.0, 4.0)
  expect play(edit game, Controls {}, 3.0) == [:found_duck] and game.has_duck
}

test "the car parks in the bay, and not at the edge of the roof" {
  var game = with_car_at(41.5, 9.5)
  expect play(edit game, Controls {}, 3.0).is_empty()
  _ = play(edit game, Controls { wheels: :right }, 0.6)
  expect play(edit game, Controls {}, 2.0) == [:parked]
  parked_at = game.car.position
  expect play(edit game, Controls { wheels: :left }, 2.0).is_empty()
  expect (game.car.position - parked_at).length() < 0.01
}

test "however it's driven, the car stays in the street and out of the walls" (
  moves: List<Controls>,
) {
  var game = Game(yard)
  for controls in moves[..min(moves.size, 12)] {
    _ = play(edit game, controls, 0.8)
    at = game.car.position
    expect 0.0 < at.x < yard.width and yard.surface(at.x) < at.y < 15.0
  }
}

test "a hard landing on a terrace doesn't burst a crack in the road beside it" {
  var street = copy yard
  street.pipes[3].x = 28.0
  var game = Game { ..Game(street), car: Car { position: xy(30.2, 9.0) } }
  game.network.press(0)
  expect play(edit game, Controls {}, 3.0).is_empty()
}

// A game whose car stands on the road at `x`, after these changes to its street's pipes.
pub fn on_road(street: Street, changes: Set<Int>, x: F64) -> Game {
  network = plan.sketch(street.network(), changes)
  var game = Game { street, network, car: Car { position: xy(x, ride_height) } }
  _ = game.tick(Controls {})
  game
}

// A game whose car has been left like this for a tick.
pub fn with_car(street: Street, car: Car) -> Game {
  var game = Game { ..Game(street), car }
  _ = game.tick(Controls {})
  game
}

// A car that's tumbling toward a gap of this width, between two walls of any height.
fn over_gap(edit dice: random.Rng, width: F64) -> Game {
  heights = [1.0, 1.3, 1.6, 2.0, 3.2, 5.0]
  (left, right) = (heights[dice.below(6)], heights[dice.below(6)])
  obstacles: List<StreetObstacle> = [
    StreetObstacle { look: :shop, block: Block { left: 18.0, right: 24.0, top: left } },
    StreetObstacle { look: :shop, block: Block { left: 24.0 + width, right: 34.0, top: right } },
  ]

  car = Car {
    position: xy(
      22.5 + width / 2.0 + 3.0 * dice.float(),
      max(left, right) + 1.8 + 3.0 * dice.float(),
    ),
    velocity: xy(4.0 * dice.float() - 2.0, 0.0),
    angle: math.tau * dice.float() - math.pi,
  }

  Game { ..Game(Street { ..yard, pipes: yard.pipes[..2], obstacles }), car }
}

fn any_controls(edit dice: random.Rng) -> Controls {
  Controls { lean: Side.all[dice.below(3)], wheels: Side.all[dice.below(3)] }
}

test "in any gap, no driving gets a corner 30 cm into a wall, or levels a car that doesn't fit" {
  set_time_limit(120s)
  width = each(0.5, 1.2, 1.5, 1.8, 2.0, 2.2, 2.4, 2.6, 2.8, 3.0, 3.1, 3.3)
  var dice = random.new(1)
  for _ in 0..60 {
    var game = over_gap(edit dice, width), was_tipped_in_gap = false
    blocks = game.street.blocks()
    rim = min(game.street.obstacles[0].block.top, game.street.obstacles[1].block.top)
    for _ in 0..10 {
      controls = any_controls(edit dice)
      for _ in 0..10 + dice.below(200) {
        _ = game.tick(controls)
        expect deepest_corner(game.car, blocks) <= 0.3

        is_in_gap = 24.0 < game.car.position.x < 24.0 + width and game.car.position.y < rim
        if is_in_gap and was_tipped_in_gap and width < 3.2 { expect not game.car.is_level() }
        was_tipped_in_gap = is_in_gap and not game.car.is_level()
      }
    }
  }
}

test "a car that's nose down in a 2 m gap stays tipped and out of the walls, and is told to restart" {
  street = changed(copy_of(0), course => {
    course.width = 4000
    course.obstacles = [Obstacle { look: :kiosk, left: 2550, width: 300, height: 320 }]
  }).street()

  var game = Game(street)
  for pause in [300, 300, 300, 900] {
    for _ in 0..96 { _ = game.tick(Controls { lean: :right }) }
    for _ in 0..pause { _ = game.tick(Controls {}) }
  }

  expect 28.5 < game.car.position.x < 30.5 and game.car.angle < -1.0
  for controls in [
    Controls { lean: :right },
    Controls { lean: :left },
    Controls { wheels: :right },
    Controls { wheels: :left },
  ] {
    for _ in 0..5 * ticks_a_second {
      _ = game.tick(controls)
      expect deepest_corner(game.car, street.blocks()) <= 0.3 and not game.car.is_upright()
    }

    expect words.tip(game).ends_with("Stuck? Restart the street (R).")
  }
}

// Old links depend on this. The sum was taken before anything held a car back from a wall.
test "a car that gets out of a gap without being worked into a wall ends where it always has" {
  set_time_limit(120s)
  var dice = random.new(2), sum = 0.0, escapes = 0
  for attempt in 0..300 {
    width = 0.5 + F64(attempt % 10) * 0.3
    var game = over_gap(edit dice, width), deepest = 0.0
    for _ in 0..6 {
      controls = any_controls(edit dice)
      for _ in 0..100 {
        _ = game.tick(controls)
        deepest = max(deepest, deepest_corner(game.car, game.street.blocks()))
      }
    }

    if deepest < 0.2 and not (22.0 < game.car.position.x < 26.0 + width) {
      sum += game.car.position.x + game.car.angle
      escapes += 1
    }
  }

  expect (escapes, sum) == (163, 3848.0902937796677)
}
