// A position or a velocity in the street, in meters, with y pointing up.
pub data Vector { x: F64 = 0.0, y: F64 = 0.0 }
pub Vector is vector

pub fn xy(x: F64, y: F64) -> Vector { Vector { x, y } }

pub fn Vector.length(self) -> F64 { (@x * @x + @y * @y).sqrt() }
pub fn Vector.dot(self, other: Vector) -> F64 { @x * other.x + @y * other.y }
pub fn Vector.cross(self, other: Vector) -> F64 { @x * other.y - @y * other.x }

// A quarter turn counterclockwise.
pub fn Vector.perpendicular(self) -> Vector { xy(-@y, @x) }

pub fn Vector.rotated(self, angle: F64) -> Vector {
  self * angle.cos() + @perpendicular() * angle.sin()
}

// Moves a value toward a goal by at most `step`.
pub fn approach(value: F64, goal: F64, step: F64) -> F64 {
  value + (goal - value).clamp(-step, step)
}
