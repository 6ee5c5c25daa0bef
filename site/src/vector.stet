// A position, a velocity or a force, with y pointing down.
pub data Vector { x: F64 = 0.0, y: F64 = 0.0 }
pub Vector is vector

pub fn Vector.dot(self, other: Vector) -> F64 { @x * other.x + @y * other.y }
pub fn Vector.cross(self, other: Vector) -> F64 { @x * other.y - @y * other.x }
pub fn Vector.length(self) -> F64 { (@x * @x + @y * @y).sqrt() }
pub fn Vector.quarter_turned(self) -> Vector { Vector { x: -@y, y: @x } }
pub fn Vector.mirrored(self) -> Vector { Vector { x: -@x, y: @y } }

pub fn Vector.turned(self, angle: F64) -> Vector {
  self * angle.cos() + @quarter_turned() * angle.sin()
}

pub fn Vector.limited_to(self, most: F64) -> Vector {
  length = @length()
  if length > most { self * (most / length) } else { self }
}

// A vector of zero has no direction of its own, so it counts as pointing up.
pub fn Vector.direction(self) -> Vector {
  length = @length()
  if length > 0.0 { self / length } else { Vector { y: -1.0 } }
}
