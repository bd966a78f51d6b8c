// Points of the ordinary plane, which double as complex numbers. As in SVG, y points down.

pub data Point { x: F64, y: F64 }
pub Point is vector

pub const origin = Point { x: 0.0, y: 0.0 }

// Rounding can move a point by this share of the drawing's largest coordinate.
pub const rounding = 1e-12

// Beyond this, squared distances could overflow. It also catches what has overflowed already.
pub fn is_workable(z: Point) -> Bool { z.length() < 1e150 }

pub fn point(x: F64, y: F64) -> Point { Point { x, y } }

// Returns the point at distance 1 from the origin, at an angle in radians from the x axis.
pub fn direction(angle: F64) -> Point { point(angle.cos_full_range(), angle.sin_full_range()) }

// The complex product, which is what `*` means between two points.
pub fn Point.times(self, other: Point) -> Point {
  point(@x * other.x - @y * other.y, @x * other.y + @y * other.x)
}

// The complex quotient, which is what `/` means between two points.
pub fn Point.over(self, other: Point) -> Point { self * other.conjugate() / other.dot(other) }

pub fn Point.conjugate(self) -> Point { point(@x, -@y) }
pub fn Point.dot(self, other: Point) -> F64 { @x * other.x + @y * other.y }
pub fn Point.cross(self, other: Point) -> F64 { @x * other.y - @y * other.x }
pub fn Point.length(self) -> F64 { @dot(self).sqrt() }
pub fn Point.distance_to(self, other: Point) -> F64 { (other - self).length() }
pub fn Point.angle(self) -> F64 { @y.atan2(@x) }

// Returns the point that's some share of the way along a circular arc from the origin to `end`. The
// arc turns through twice `half_angle`, which is positive if it turns clockwise.
pub fn along_arc(end: Point, half_angle: F64, share: F64) -> Point {
  angle = half_angle * share
  end * direction(angle - half_angle) * (angle.sin_full_range() / half_angle.sin_full_range())
}

expect point(1.0, 2.0) * point(3.0, 4.0) == point(-5.0, 10.0)
expect point(-5.0, 10.0) / point(3.0, 4.0) == point(1.0, 2.0)
