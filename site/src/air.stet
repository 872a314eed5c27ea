// The air that's trapped over the water in the bird. It's measured in microlitres at the room's
// pressure, so it's squeezed whenever there's more of it than the `space` that the water leaves.

// The model moves in steps of equal length, whatever the screen's frame rate.
pub const ticks_per_second = 240
pub const tick_seconds = 1.0 / F64(ticks_per_second)

// This air is about half as stiff as the real thing, and always has some room to give. That keeps
// the steps steady when the bird is nearly full.
const stiffness = 7000.0
const spare_room = 150_000.0

// How far the air's pressure is above the room's, in millimetres of water.
pub fn pressure(air: Int, space: Int) -> F64 {
  stiffness * F64(air - space) / (F64(space) + spare_room)
}

// How much air leaves by an opening in one tick, which is negative if it's drawn in. `ease` is the
// opening's flow, in microlitres a second, under one millimetre of water.
pub fn escaping(air: Int, space: Int, ease: F64) -> Int {
  // Air only moves from the higher pressure to the lower, and stops when they're level.
  claim if air >= space { 0 <= result <= air - space } else { air - space <= result <= 0 }

  rush = ease * pressure(air, space).abs().sqrt() * tick_seconds
  amount = rush.to_int_clamped(0, (air - space).abs())
  if air >= space { amount } else { -amount }
}
