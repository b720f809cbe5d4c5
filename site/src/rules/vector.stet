// A position or a velocity in the plane. Its units and its axes are up to whoever uses it.
pub data Vector { x: F64 = 0.0, y: F64 = 0.0 }
pub Vector is vector

// The vector of length one that's this many radians from the x axis, toward the y axis.
pub fn heading(angle: F64) -> Vector { Vector { x: angle.cos(), y: angle.sin() } }

pub fn Vector.length(self) -> F64 { @dot(self).sqrt() }
pub fn Vector.angle(self) -> F64 { @y.atan2(@x) }
pub fn Vector.dot(self, other: Vector) -> F64 { @x * other.x + @y * other.y }
pub fn Vector.cross(self, other: Vector) -> F64 { @x * other.y - @y * other.x }

pub fn Vector.turned(self, angle: F64) -> Vector {
  turn = heading(angle)
  Vector { x: @x * turn.x - @y * turn.y, y: @x * turn.y + @y * turn.x }
}

// The point that's this share of the way from here to the other.
pub fn Vector.toward(self, other: Vector, share: F64) -> Vector { self + (other - self) * share }
