// A point or a velocity in the plane. As on a canvas, y points down.
pub data Vector { x: F64 = 0.0, y: F64 = 0.0 }
pub Vector is vector

pub fn at(x: F64, y: F64) -> Vector { Vector { x, y } }

pub fn Vector.dot(self, other: Vector) -> F64 { @x * other.x + @y * other.y }
pub fn Vector.length(self) -> F64 { @dot(self).sqrt() }
pub fn Vector.distance_to(self, other: Vector) -> F64 { (other - self).length() }

// A quarter turn clockwise, as it looks on the screen.
pub fn Vector.quarter_turn(self) -> Vector { at(-@y, @x) }

pub fn Vector.turned(self, radians: F64) -> Vector {
  self * radians.cos() + @quarter_turn() * radians.sin()
}
