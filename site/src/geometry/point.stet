// A position or a direction, with y pointing down, so that positive angles turn clockwise.
pub data Point { x: F64 = 0.0, y: F64 = 0.0 }
pub Point is vector

pub fn Point.new(x: F64, y: F64) -> Point { Point { x, y } }

// The direction, of length 1, at this many degrees from the x axis.
pub fn heading(degrees: F64) -> Point {
  Point(degrees.to_radians().cos(), degrees.to_radians().sin())
}

pub fn Point.dot(self, other: Point) -> F64 { @x * other.x + @y * other.y }

pub fn Point.length(self) -> F64 { (@x * @x + @y * @y).sqrt() }

// The same direction with a length of 1. Zero has no direction, and stays zero.
pub fn Point.unit(self) -> Point {
  if @length() == 0.0 { self } else { self * (1.0 / @length()) }
}

pub fn Point.toward(self, other: Point, share: F64) -> Point { self + (other - self) * share }

// Turns about the origin, by the angle that takes the x axis to `direction`.
pub fn Point.turned(self, direction: Point) -> Point {
  Point(@x * direction.x - @y * direction.y, @x * direction.y + @y * direction.x)
}

pub fn Point.mirrored_if(self, is_mirrored: Bool) -> Point {
  if is_mirrored { Point(-@x, @y) } else { self }
}

pub data Disc { center: Point, radius: F64 }

expect (Point(2.0, 1.0).turned(heading(90.0)) - Point(-1.0, 2.0)).length() < 0.001
