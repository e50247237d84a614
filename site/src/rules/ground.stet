// How the car meets solid things: bouncing, sliding, driving and rolling back onto its wheels.
import ./car { Car, Controls, axles, wheel_radius }
import ./vector { Vector, approach, xy }

const inertia = 1.4
const bounce = 0.12
const paint_friction = 0.25
const tire_friction = 1.2
const driving_speed = 5.0
const fallen_angle = 0.6
const righting_rate = 3.2

// In meters. The body's corners stand out from the balls below, so a tumble alone sinks one by
// nearly 20 cm.
const deepest_sinking = 0.3

// In meters, at the car's two ends together. A ball that only rests on a wall is 1 cm inside it,
// and that mustn't count as a squeeze.
const tightest_squeeze = 0.05

// Something solid, which reaches down forever.
pub data Block { left: F64, right: F64, top: F64 }

// What the car touched during one moment.
pub data Touch {
  wheels: Int = 0,
  is_touching: Bool = false,
  // How fast the car was falling, if it came down on top of something.
  landing_speed: F64 = 0.0,
  // The height of whatever it came down on.
  floor: F64 = 0.0,
}

// To solid things, the car is a cluster of balls.
type Part = wheel | belly | shell
data Ball { center: Vector, radius: F64, part: Part = :shell }

const tail = Ball { center: xy(-1.22, -0.1), radius: 0.4 }
const nose = Ball { center: xy(1.22, -0.1), radius: 0.4 }

const balls = [
  Ball { center: axles[0], radius: wheel_radius, part: :wheel },
  Ball { center: axles[1], radius: wheel_radius, part: :wheel },
  tail,
  nose,
  Ball { center: xy(-0.3, -0.1), radius: 0.45, part: :belly },
  Ball { center: xy(0.3, -0.1), radius: 0.45, part: :belly },
  Ball { center: xy(-0.55, 0.45), radius: 0.5 },
  Ball { center: xy(0.3, 0.45), radius: 0.5 },
]

// No part of the car is further than this from its center.
const car_reach = 1.8

data Contact { point: Vector, normal: Vector, depth: F64 }

// Whether all of a ball is outside a block.
spec fn is_outside(block: Block, center: Vector, radius: F64) -> Bool {
  nearest = xy(center.x.clamp(block.left, block.right), min(center.y, block.top))
  (center - nearest).length() >= radius
}

// Whether the car is in the air, with nothing solid touching it.
pub spec fn is_clear(car: Car, blocks: [Block]) -> Bool {
  every block in blocks {
    is_outside(block, car.position, car_reach)
      or every ball in balls { is_outside(block, car.place(ball.center), ball.radius) }
  }
}

fn contact_with(block: Block, center: Vector, radius: F64) -> Contact? {
  claim (result is none) == is_outside(block, center, radius)

  point = xy(center.x.clamp(block.left, block.right), min(center.y, block.top))
  distance = (center - point).length()
  if distance >= radius { return none }
  if distance > 1e-9 {
    return Contact { point, normal: (center - point) / distance, depth: radius - distance }
  }

  // The ball's center is inside the block, so it leaves by the nearest face.
  [
    Contact { point, normal: xy(0.0, 1.0), depth: block.top - center.y + radius },
    Contact { point, normal: xy(-1.0, 0.0), depth: center.x - block.left + radius },
    Contact { point, normal: xy(1.0, 0.0), depth: block.right - center.x + radius },
  ].min_by(contact => contact.depth)
}

pub fn collide(edit car: Car, blocks: [Block], controls: Controls) -> Touch {
  // Only something solid can touch the car, and what doesn't touch it doesn't move it.
  claim result.is_touching == not is_clear(old car, blocks)
  claim if not result.is_touching { identical(car, old car) and identical(result, Touch {}) }

  // A landing is on top of a block, at the speed that the car was falling.
  claim if result.wheels > 0 or result.landing_speed != 0.0 {
    identical(result.landing_speed, -(old car).velocity.y)
      and any block in blocks { identical(result.floor, block.top) }
  }

  var touch = Touch {}
  falling_speed = -car.velocity.y
  for block in blocks {
    invariant if touch.is_touching {
      not is_clear(old car, blocks)
    } else {
      identical(car, old car)
    }

    if contact_with(block, car.position, car_reach) is none { continue }
    for ball in balls {
      contact = contact_with(block, car.place(ball.center), ball.radius) else continue
      is_floor = contact.normal.y > 0.7
      has_grip = is_floor and can_grip(ball.part, car)
      rebound(edit car, contact, if has_grip { throttle(controls) } else { none })
      touch.is_touching = true
      if is_floor {
        touch.wheels += Int(ball.part == :wheel)
        touch.landing_speed = falling_speed
        touch.floor = block.top
      }
    }
  }

  touch
}

fn can_grip(part: Part, car: Car) -> Bool {
  match part {
    // A tire that gripped while the car was tipped up could wedge it against a wall.
    :wheel => car.is_upright()
    // A car that's caught on an edge with its wheels in the air has to be able to wriggle off.
    :belly => true
    :shell => false
  }
}

// On the ground, a lean is enough to roll the car that way.
fn throttle(controls: Controls) -> F64 {
  if controls.wheels != :neither { controls.wheels.sign } else { controls.lean.sign }
}

// Stops the car going further into what it's touching. `tire` is the throttle of a part that has
// grip, which brakes when that's 0. Anything else just scrapes, and walls are too wet even for
// that.
fn rebound(edit car: Car, contact: Contact, tire: F64?) {
  arm = contact.point - car.position
  car.position += contact.normal * max(0.0, contact.depth - 0.01) * 0.5

  closing = -(car.velocity + arm.perpendicular() * car.turn_rate).dot(contact.normal)
  if closing <= 0.0 { return }
  blow = closing * (1.0 + bounce) / give(arm, contact.normal)
  apply_impulse(edit car, arm, contact.normal * blow)

  along = -contact.normal.perpendicular()
  if tire is some(throttle) {
    // A tire pushes through the car's center, so that pulling away doesn't flip it.
    slip = throttle * driving_speed - car.velocity.dot(along)
    car.velocity += along * slip.clamp(-tire_friction * blow, tire_friction * blow)
  } else if contact.normal.y > 0.0 {
    slip = -(car.velocity + arm.perpendicular() * car.turn_rate).dot(along) / give(arm, along)
    apply_impulse(edit car, arm, along * slip.clamp(-paint_friction * blow, paint_friction * blow))
  }
}

// How much a point of the car speeds up in a direction, for each unit of impulse there.
fn give(arm: Vector, direction: Vector) -> F64 { 1.0 + arm.cross(direction).powi(2) / inertia }

fn apply_impulse(edit car: Car, arm: Vector, impulse: Vector) {
  car.velocity += impulse
  car.turn_rate += arm.cross(impulse) / inertia
}

// A wall pushes the car away, which is no use if there's another behind it. So this takes back a
// move from `before` that there was no room for. It leaves any other move exactly as it was.
pub fn hold_back(edit car: Car, before: Car, blocks: [Block]) {
  claim if not is_sunk(before.outline(), blocks) { not is_sunk(car.outline(), blocks) }

  // A car can't turn toward level in a gap that's too narrow for it. Only the turn is taken back,
  // so it may still slide, or tip further.
  is_leveling = car.angle.cos().abs() > before.angle.cos().abs()
  if is_leveling and is_squeezed(car, blocks) { (car.angle, car.turn_rate) = (before.angle, 0.0) }

  // A move that sinks a corner too deep is taken back whole, and the car stops. A car that was sunk
  // already is left alone, so that it can get out.
  if is_sunk(car.outline(), blocks) and not is_sunk(before.outline(), blocks) {
    (car.position, car.velocity) = (before.position, Vector {})
    (car.angle, car.turn_rate) = (before.angle, 0.0)
  }
}

// Whether a corner is too deep in something solid, from its top and from both of its sides.
pub fn is_sunk(outline: [Vector], blocks: [Block]) -> Bool {
  outline.any(corner => blocks.any(block => {
    min(corner.x - block.left, block.right - corner.x) > deepest_sinking
      and block.top - corner.y > deepest_sinking
  }))
}

// Whether walls are pressing the car's two ends toward each other.
fn is_squeezed(car: Car, blocks: [Block]) -> Bool {
  (back, front) = (way_out(car, tail, blocks), way_out(car, nose, blocks))
  back * front < 0.0 and (back - front).abs() > tightest_squeeze
}

// How far to the right a ball would have to move to be out of the side of a wall.
fn way_out(car: Car, ball: Ball, blocks: [Block]) -> F64 {
  center = car.place(ball.center)
  for block in blocks {
    contact = contact_with(block, center, ball.radius) else continue
    if contact.normal.y == 0.0 { return contact.normal.x * contact.depth }
  }

  0.0
}

// Wheels that are on the ground turn with it. A car that has fallen over rocks back onto them when
// its driver tries to move, so that it's never stuck on its roof.
pub fn roll(edit car: Car, touch: Touch, controls: Controls, seconds: F64) {
  claim identical(car.position, old car.position) and identical(car.velocity, old car.velocity)

  car.is_on_road = touch.wheels > 0
  if car.is_on_road { car.wheel_speed = car.velocity.x / wheel_radius }

  // The springs soak up the spin that a slightly crooked landing would give.
  if car.is_on_road and car.is_upright() { car.turn_rate = car.turn_rate.clamp(-2.5, 2.5) }

  // A car that's getting nowhere with even a slight tilt has a wheel hooked over an edge.
  is_stalled = car.velocity.x.abs() < 0.6 and car.angle.abs() > 0.1
  if touch.is_touching
      and (is_stalled or car.angle.abs() > fallen_angle)
      and throttle(controls) != 0.0 {
    car.turn_rate = approach(car.turn_rate, -car.angle.sign() * righting_rate, 150.0 * seconds)
  }
}
