// A position in centimeters, or a velocity in centimeters a second. The y axis points down.
pub data Vector { x: F64 = 0.0, y: F64 = 0.0 }
pub Vector is vector

pub fn Vector.new(x: F64, y: F64) -> Vector { Vector { x, y } }

pub fn Vector.dot(self, other: Vector) -> F64 { @x * other.x + @y * other.y }
pub fn Vector.length(self) -> F64 { @dot(self).sqrt() }
pub fn Vector.distance_to(self, other: Vector) -> F64 { (other - self).length() }

// The direction alone. A vector of zero has none, and stays zero.
pub fn Vector.unit(self) -> Vector {
  if @length() == 0.0 { self } else { self / @length() }
}

// A quarter turn clockwise, which is to the right of someone who faces along this vector.
pub fn Vector.right(self) -> Vector { Vector(-@y, @x) }

pub fn Vector.turned(self, degrees: F64) -> Vector {
  radians = degrees.to_radians()
  self * radians.cos() + @right() * radians.sin()
}

// How far clockwise this vector is turned from another, from -180 to 180.
pub fn Vector.degrees_from(self, other: Vector) -> F64 {
  @dot(other.right()).atan2(@dot(other)).to_degrees()
}
