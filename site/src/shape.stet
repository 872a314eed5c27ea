// The shape of the jar, and where water stands in it. Lengths are in millimetres from the pivot
// that it rocks on, so a volume is in microlitres. A positive tilt lowers the bird.
import math { pi }
import ./design { Bore }
import ./point { Point }

pub const greatest_tilt = 35.0

// Each chamber is a ball with a neck. The necks end at the spout's lip and at the whistle.
pub const ball_radius = 55.0
const ball_volume = 4.0 / 3.0 * pi * ball_radius.powi(3)

// The tube joins the balls this far below their centres.
const tube_drop = 32.0
pub const tube_y = -24.0
pub const tube_length = 70.0

pub fn tube_area(bore: Bore) -> F64 { pi * F64(bore * bore) / 4.0 }
pub fn tube_capacity(bore: Bore) -> F64 { tube_area(bore) * tube_length }

// A neck's reach is measured from the centre of its ball.
pub data Chamber { centre: Point, neck_angle: F64, neck_reach: F64, neck_radius: F64 }

pub const spout = Chamber {
  centre: Point { x: -80.0, y: tube_y - tube_drop },
  neck_angle: -6.0,
  neck_reach: 118.0,
  neck_radius: 10.0,
}

pub const bird = Chamber {
  centre: Point { x: 80.0, y: tube_y - tube_drop },
  neck_angle: 32.0,
  neck_reach: 80.0,
  neck_radius: 6.0,
}

pub fn Chamber.neck_end(self) -> Point { @centre + Point.toward(@neck_angle, @neck_reach) }

pub fn Chamber.capacity(self) -> F64 { ball_volume + @neck_volume() }

fn Chamber.neck_volume(self) -> F64 { pi * @neck_radius.powi(2) * (@neck_reach - ball_radius) }

// The point of the ball's wall, on the tube's side, that's this far below the tube's axis.
pub fn Chamber.mouth(self, below_axis: F64) -> Point {
  drop = tube_drop + below_axis
  across = (ball_radius.powi(2) - drop.powi(2)).sqrt()
  @centre + Point { x: -across * @centre.x.sign(), y: drop }
}

// What the chamber holds when it's turned by `slant` from its water's surface, and that surface is
// `level` above its centre.
fn Chamber.volume_below(self, level: F64, slant: F64) -> F64 {
  depth = (level + ball_radius).clamp(0.0, 2.0 * ball_radius)
  in_ball = pi * depth * depth * (ball_radius - depth / 3.0)
  rise = (@neck_angle + slant).to_radians().cos()
  neck_share = (level / rise - ball_radius) / (@neck_reach - ball_radius)
  in_ball + @neck_volume() * neck_share.clamp(0.0, 1.0)
}

// The most that the chamber can hold before its water reaches the end of its neck.
pub fn Chamber.brim(self, slant: F64) -> F64 { @volume_below(@brim_level(slant), slant) }

fn Chamber.brim_level(self, slant: F64) -> F64 { (@neck_end() - @centre).height_at(slant) }

// The water in one chamber, whose surface is `level` above the chamber's centre.
pub data Pool { chamber: Chamber, level: F64, slant: F64 }

// Finds the level by halving, to well under a thousandth of a millimetre.
pub fn Chamber.pool(self, volume: Int, slant: F64) -> Pool {
  var low = -ball_radius, high = max(ball_radius, @brim_level(slant))
  for _ in 0..20 {
    middle = (low + high) / 2.0
    if @volume_below(middle, slant) < F64(volume) { low = middle } else { high = middle }
  }

  Pool { chamber: self, level: low, slant }
}

// How far under water a point is, which is negative if it's in the air.
pub fn Pool.depth_at(self, point: Point) -> F64 {
  @level - (point - @chamber.centre).height_at(@slant)
}

// How much of the tube's mouth is under water, from 0 to 1.
pub fn Pool.cover(self, bore: Bore) -> F64 {
  at_floor = @depth_at(@chamber.mouth(F64(bore) / 2.0))
  at_roof = @depth_at(@chamber.mouth(-F64(bore) / 2.0))
  if at_floor <= 0.0 { 0.0 } else if at_roof >= 0.0 { 1.0 } else { at_floor / (at_floor - at_roof) }
}
