// The car, and what its driver can do without any help from water or the road.
import math { pi, tau }
import ./vector { Vector, approach, xy }

pub const gravity = 7.5
pub const wheel_radius = 0.4
pub const axles = [xy(-0.95, -0.5), xy(0.95, -0.5)]

// How far the car's center is above a road that it's standing on.
pub const ride_height = 0.9

// The corners of the body, counterclockwise, measured from the center of a level car.
pub const body = [
  xy(-1.6, -0.5), xy(1.6, -0.5), xy(1.6, 0.15), xy(0.55, 0.95), xy(-0.85, 0.95), xy(-1.6, 0.2),
]

const lean_rate = 10.0
const top_wheel_speed = 16.0
const wheel_torque = 7.5
const air_turn_drag = 2.2

pub table Side | sign: F64 {
  left         | -1.0
  neither      | 0.0
  right        | 1.0
}

// What the driver is doing at one moment.
pub data Controls { lean: Side = :neither, wheels: Side = :neither, is_sunroof_open: Bool = false }

pub data Car {
  position: Vector,
  velocity: Vector = Vector {},
  // In radians from level, counterclockwise, and always between -pi and pi.
  angle: F64 = 0.0,
  turn_rate: F64 = 0.0,
  // Where the driver's weight is, from -1 at the left to 1 at the right.
  lean: F64 = 0.0,
  // The wheels' speed is in radians a second, and is positive when they'd roll to the right.
  wheel_speed: F64 = 0.0,
  wheel_angle: F64 = 0.0,
  is_sunroof_open: Bool = false,
  is_on_road: Bool = false,
}

// Where a point that's measured from the center of a level car is in the street.
pub fn Car.place(self, point: Vector) -> Vector { @position + point.rotated(@angle) }

pub fn Car.outline(self) -> List<Vector> { body.map(corner => @place(corner)) }

pub fn Car.is_upright(self) -> Bool { @angle.abs() < 0.35 }

pub fn Car.is_level(self) -> Bool { @angle.abs() < 0.05 }

// Off the road, spinning the wheels one way turns the body the other, as it does a stunt bike.
pub fn Car.obey(edit self, controls: Controls, seconds: F64) {
  claim identical(@position, old @position) and identical(@velocity, old @velocity)

  spin = if @is_on_road { 0.0 } else { controls.wheels.sign }
  @is_sunroof_open = controls.is_sunroof_open
  @lean = approach(@lean, controls.lean.sign, lean_rate * seconds)
  @wheel_speed = approach(@wheel_speed, spin * top_wheel_speed, 40.0 * seconds)
  @turn_rate += (spin * wheel_torque - @turn_rate * air_turn_drag) * seconds
}

pub fn Car.fly(edit self, seconds: F64) {
  claim identical(@velocity, xy(old @velocity.x, old @velocity.y - gravity * seconds))
  claim identical(@position, old @position + @velocity * seconds)

  @velocity.y -= gravity * seconds
  @position += @velocity * seconds
  @angle = (@angle + @turn_rate * seconds + pi).floor_mod(tau) - pi
  @wheel_angle = (@wheel_angle + @wheel_speed * seconds).floor_mod(tau)
}
