// A place or a direction in millimetres. As in a drawing, y points down, and angles are in degrees
// clockwise.
pub data Point { x: F64 = 0.0, y: F64 = 0.0 }
pub Point is vector

// The point at this distance from the origin, at an angle from straight up.
pub fn Point.toward(angle: F64, distance: F64) -> Point { Point { y: -distance }.turned(angle) }

pub fn Point.turned(self, angle: F64) -> Point {
  (sine, cosine) = (angle.to_radians().sin(), angle.to_radians().cos())
  Point { x: @x * cosine - @y * sine, y: @x * sine + @y * cosine }
}

// How far above the origin this point is, once it has been turned.
pub fn Point.height_at(self, angle: F64) -> F64 { -@turned(angle).y }

pub fn Point.length(self) -> F64 { @x.hypot(@y) }
