import ./car { Controls }

const jet = Jet { pipe: 0, x: 10.0, base: 0.0, top: 6.0 }

fn hits_on(car: Car) -> List<Hit> { find_hits(car.outline(), [jet]) }

fn ride(take car: Car, controls: Controls, seconds: Int) -> Car {
  for _ in 0..seconds * 120 {
    car.obey(controls, 1.0 / 120.0)
    push(edit car, hits_on(car), 1.0 / 120.0)
    car.fly(1.0 / 120.0)
  }

  car
}

test "a level car is hit on its floor, by the streams that are under it" {
  expect hits_on(Car { position: xy(10.0, 4.0) }).map(hit => hit.point.y) == [3.5; 5]
  expect hits_on(Car { position: xy(11.7, 4.0) }).map(hit => hit.point.x) == [10.2, 10.4]
}

test "a car that's beside a jet or above it isn't hit" {
  expect hits_on(Car { position: xy(12.1, 4.0) }).is_empty()
  expect hits_on(Car { position: xy(7.9, 4.0) }).is_empty()
  expect hits_on(Car { position: xy(10.0, 6.6) }).is_empty()
}

test "a car that lies across two jets is hit by both, and each lifts its own end" {
  other = Jet { ..jet, pipe: 1, x: 13.0 }
  var car = Car { position: xy(11.5, 4.0) }
  hits = find_hits(car.outline(), [jet, other])
  expect hits.map(hit => hit.point.x) == [10.0, 10.2, 10.4, 12.6, 12.8, 13.0]

  var on_one = copy car
  push(edit on_one, hits_on(car), 0.01)
  push(edit car, hits, 0.01)
  expect car.velocity.y.is_near(2.0 * on_one.velocity.y, 0.01)
  expect car.turn_rate.abs() < 0.1 * on_one.turn_rate.abs()
}

// How far outside the outline a point is, which is negative if it's inside.
fn distance_outside(point: Vector, outline: [Vector]) -> F64 {
  var furthest = -100.0
  for at, a in outline {
    edge = outline[(at + 1) % outline.size] - a
    furthest = max(furthest, (point - a).cross(edge) / edge.length())
  }

  furthest
}

test "at any angle, a stream hits exactly where it first touches the car" (x: u8, y: u8, turn: u8) {
  car = Car { position: xy(7.5 + F64(x) / 50.0, 2.0 + F64(y) / 40.0), angle: F64(turn) / 40.0 }
  outline = car.outline()
  hits = hits_on(car)
  for hit in hits { expect distance_outside(hit.point, outline).abs() < 1e-9 }

  // No stream gets inside the car without having hit it lower down.
  for offset in stream_offsets {
    for step in 0..60 {
      drop = xy(jet.x + offset, F64(step) / 10.0)
      if distance_outside(drop, outline) < -1e-9 {
        expect hits.any(hit => hit.point.x == drop.x and hit.point.y <= drop.y)
      }
    }
  }
}

test "water under one end lifts that end" {
  var car = Car { position: xy(11.2, 4.0) }
  push(edit car, hits_on(car), 0.01)
  expect car.velocity.y > 0.0 and car.turn_rate < 0.0
}

test "a car that's left alone comes to rest, level, on top of its jet" {
  car = ride(Car { position: xy(10.9, 2.0), angle: 0.4 }, Controls {}, 12)
  expect (car.position - xy(10.0, 5.5)).length() < 0.1
  expect car.angle.abs() < 0.02
}

test "leaning slides the car off that side" {
  start = Car { position: xy(10.0, 5.5) }
  expect ride(start, Controls { lean: :right }, 2).position.x > 13.0
  expect ride(start, Controls { lean: :left }, 2).position.x < 7.0
}

test "with the sunroof open, the car sinks gently" {
  car = ride(Car { position: xy(10.0, 5.5) }, Controls { is_sunroof_open: true }, 1)
  expect -3.5 < car.velocity.y < -2.0
}

test "in dry air, the wheels turn the car but nothing moves it sideways" {
  car = ride(Car { position: xy(20.0, 9.0) }, Controls { lean: :left, wheels: :right }, 1)
  expect car.angle > 1.0
  expect car.position.x == 20.0 and car.velocity.y.is_near(-gravity, 1e-9)
}
