// The water that runs through the tube between the chambers.
import ./air { tick_seconds }
import ./design { Bore }
import ./point { Point }
import ./shape { Pool }

const gravity = 9810.0

// A stream loses its speed to eddies at the tube's ends, and to drag along its wall.
const eddy_loss = 1.8
const wall_drag = 40.0

// The water at the tube's two ends.
pub data Ends { bore: Bore, tilt: F64, spout: Pool, bird: Pool }

// The stream's speed a tick later, in millimetres a second toward the bird. `pressure` is the
// trapped air's, which holds it back.
pub fn Ends.next_speed(self, speed: F64, pressure: F64) -> F64 {
  push = (@head_of(@spout) - @head_of(@bird) - pressure) * gravity / shape.tube_length
  drag = eddy_loss * speed.abs() / (2.0 * shape.tube_length) + wall_drag / F64(@bore)

  // Dividing by the drag can't overshoot, as subtracting it could.
  (speed + push * tick_seconds) / (1.0 + drag * tick_seconds)
}

// How high the water at one end stands above the pivot.
fn Ends.head_of(self, pool: Pool) -> F64 {
  floor = pool.chamber.mouth(F64(@bore) / 2.0)
  floor.height_at(@tilt) + max(pool.depth_at(floor), 0.0)
}

// Microlitres a second toward the bird. Only the covered part of a mouth feeds the stream.
pub fn Ends.flow(self, speed: F64) -> F64 {
  source = if speed > 0.0 { @spout } else { @bird }
  speed * shape.tube_area(@bore) * source.cover(@bore)
}

// The ease with which air slips along the tube's roof, when both of its mouths are open.
pub fn Ends.air_gap(self) -> F64 {
  2000.0 * shape.tube_area(@bore) * (1.0 - max(@spout.cover(@bore), @bird.cover(@bore)))
}

pub fn Ends.upper(self) -> Pool {
  if @tilt > 0.0 { @spout } else { @bird }
}

pub fn Ends.lower(self) -> Pool {
  if @tilt > 0.0 { @bird } else { @spout }
}

// How much water belongs in the tube. A stream from the upper end runs along its floor, and the
// pool at the lower end backs up into it.
pub fn Ends.holding(self) -> F64 {
  stream = @upper().cover(@bore)
  shares = [-0.375, -0.125, 0.125, 0.375].map(along => {
    depth = @lower().depth_at(Point { x: along * shape.tube_length, y: shape.tube_y })
    (0.5 + depth / F64(@bore)).clamp(stream, 1.0)
  })

  shape.tube_capacity(@bore) * shares.sum() / F64(shares.size)
}
