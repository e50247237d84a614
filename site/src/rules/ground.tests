import math { pi }
import ./car { Side, ride_height }

const road = Block { left: -100.0, right: 100.0, top: 0.0 }
const wall = Block { left: 12.0, right: 14.0, top: 2.5 }

fn driven(take car: Car, controls: Controls, seconds: Int) -> Car {
  for _ in 0..seconds * 120 {
    car.obey(controls, 1.0 / 120.0)
    car.fly(1.0 / 120.0)
    touch = collide(edit car, [road, wall], controls)
    roll(edit car, touch, controls, 1.0 / 120.0)
  }

  car
}

test "a car that's dropped comes to rest on its wheels" {
  height = each(1.0, 4.0, 25.0)
  car = driven(Car { position: xy(0.0, height), angle: 0.2 }, Controls {}, 5)
  expect car.position.y.is_near(ride_height, 0.03)
  expect car.velocity.length() < 0.1 and car.angle.abs() < 0.01
}

test "a landing reports how fast the car fell, and onto what" {
  var car = Car { position: xy(13.0, 3.35), velocity: xy(0.0, -9.0) }
  touch = collide(edit car, [road, wall], Controls {})
  expect touch == Touch { wheels: 2, is_touching: true, landing_speed: 9.0, floor: 2.5 }
}

test "scraping down a wall isn't a landing" {
  var car = Car { position: xy(10.4, 2.0), velocity: xy(1.0, -9.0) }
  expect collide(edit car, [road, wall], Controls {}) == Touch { is_touching: true }
}

test "the wheels or a lean drive the car, and it brakes when they're let go" {
  start = Car { position: xy(0.0, ride_height) }
  for controls in [Controls { wheels: :left }, Controls { lean: :left }] {
    moving = driven(start, controls, 2)
    expect moving.velocity.x.is_near(-driving_speed, 0.1) and moving.is_upright()
    expect driven(moving, Controls {}, 1).velocity.x.abs() < 0.01
  }
}

test "a wall stops the car" {
  car = driven(Car { position: xy(5.0, ride_height) }, Controls { wheels: :right }, 8)
  expect car.position.x.is_near(10.4, 0.1) and car.is_upright()
}

test "a car on its roof or its nose can get back on its wheels" {
  angle = each(pi, 1.6, -1.6, -2.4)
  x = each(0.0, 10.0)
  side = each(Side.left, Side.right)
  fallen = driven(Car { position: xy(x, 2.0), angle }, Controls {}, 2)
  expect driven(driven(fallen, Controls { lean: side }, 3), Controls {}, 1).is_upright()
}

test "a car that comes down across an edge can drive off either way" {
  x = 13.0 + F64(each(0..20)) / 10.0
  perched = driven(
    Car { position: xy(x, 4.5), angle: each(-1.4, -0.5, 0.0, 0.5, 0.9, 3.0) },
    Controls {},
    2,
  )
  freed = driven(perched, Controls { lean: each(Side.left, Side.right) }, 6)
  expect freed.position.y < 1.1 and freed.is_upright()
}

// How far the deepest corner of the car's body would have to move to be out of all that's solid.
pub fn deepest_corner(car: Car, blocks: [Block]) -> F64 {
  var deepest = 0.0
  for corner in car.outline() {
    for block in blocks {
      ways_out = [corner.x - block.left, block.right - corner.x, block.top - corner.y]
      deepest = max(deepest, ways_out.min() else 0.0)
    }
  }

  deepest
}
