// A position, a velocity or a force in the plane. Lengths are in meters, and y points up.
pub data Vector { x: F64 = 0.0, y: F64 = 0.0 }
pub Vector is vector

pub fn xy(x: F64, y: F64) -> Vector { Vector { x, y } }

pub fn Vector.length(self) -> F64 { (@x * @x + @y * @y).sqrt() }
pub fn Vector.dot(self, other: Vector) -> F64 { @x * other.x + @y * other.y }
pub fn Vector.cross(self, other: Vector) -> F64 { @x * other.y - @y * other.x }

// Angles are in radians, and run counterclockwise.
pub fn Vector.turned(self, angle: F64) -> Vector {
  (sin, cos) = (angle.sin(), angle.cos())
  xy(@x * cos - @y * sin, @x * sin + @y * cos)
}

// A vector of zero has no direction, and stays zero.
pub fn Vector.direction(self) -> Vector {
  if @length() == 0.0 { self } else { self / @length() }
}

pub fn Vector.limited_to(self, length: F64) -> Vector {
  if @length() <= length { self } else { @direction() * length }
}

expect xy(3.0, 4.0).limited_to(2.5) == xy(1.5, 2.0)
expect Vector {}.direction() == Vector {}
