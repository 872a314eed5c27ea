// The small things that show what the water and the air are doing. They're only for the eye, and
// nothing in the jar depends on them.
import ./air { tick_seconds, ticks_per_second }
import ./jar { Jar }
import ./point { Point }
import ./shape { tube_y }
import ./water { Water }

const beak_tip = Point { x: 176.0, y: -121.0 }
pub const basin_floor = 98.0

// A spout that holds more microlitres than this is brimming. That's well short of all that fits,
// since the tube may have drawn some away since it ran over.
const brimming_spout = shape.spout.capacity().to_int_clamped(0) - 15_000

// Drops fall in slow motion, so that they can be seen. Speeds are in millimetres a second.
const drop_gravity = 1500.0
const gulp_speed = 300.0
const rising_speed = 130.0

// The streaks' dashes in currents.css repeat every 21 and 23 mm, so both look the same after this.
const streak_cycle = 21.0 * 23.0

// A ripple is a ring of sound, and foam is a bubble that a flooded whistle blows.
pub type Kind = ripple | foam | drop

// A speck in the room. It's gone when `life` runs down from 1 to 0.
pub data Speck { kind: Kind, at: Point, velocity: Point, size: F64, life: F64 = 1.0 }

// A gulp of air inside the jar, which turns with it.
pub data AirPocket { at: Point, radius: F64, is_toward_bird: Bool }

// The two travels are how far the air and the stream have gone, for the streaks that run along
// them. `pouring` follows the jug from 0 to 1.
pub data Specks {
  loose: List<Speck> = [],
  pockets: List<AirPocket> = [],
  air_travel: F64 = 0.0,
  stream_travel: F64 = 0.0,
  pouring: F64 = 0.0,
  ticks: Size = 0,
}

// `before` is the jar's water as it was a tick ago.
pub fn Specks.tick(edit self, jar: Jar, before: Water) {
  @ticks += 1
  @air_travel = travel(@air_travel, F64(jar.outflow) / 700.0)
  @stream_travel = travel(@stream_travel, F64(jar.stream) / shape.tube_area(jar.design.bore) / 3.0)
  is_pouring = jar.water.has_gained_on(before)
  @pouring = (@pouring + (if is_pouring { 0.2 } else { -0.025 })).clamp(0.0, 1.0)

  @move_loose()
  @move_pockets(jar)
  @leave_beak(jar)
  if jar.water.spill > before.spill { @drip(jar, jar.water.spill - before.spill) }
  if jar.gulper.gulp is some(gulp) and gulp.age == 0 { @swallow(jar, gulp.is_toward_bird) }
}

fn travel(from: F64, speed: F64) -> F64 { (from + speed * tick_seconds).floor_mod(streak_cycle) }

fn Specks.move_loose(edit self) {
  for edit speck in @loose {
    speck.at += speck.velocity * tick_seconds
    match speck.kind {
      :drop => speck.velocity.y += drop_gravity * tick_seconds
      :ripple | :foam => speck.life -= tick_seconds / 0.7
    }
  }

  @loose.retain(speck => speck.life > 0.0 and speck.at.y < basin_floor)
}

// A pocket of air slides along the tube's roof, and then rises until it meets the surface.
fn Specks.move_pockets(edit self, jar: Jar) {
  if @pockets.is_empty() { return }
  up = Point.toward(-jar.sway.tilt, rising_speed)
  for edit pocket in @pockets {
    along = Point { x: if pocket.is_toward_bird { gulp_speed } else { -gulp_speed } }
    pocket.at += (if pocket.has_left_tube() { up + along * 0.35 } else { along }) * tick_seconds
  }

  ends = jar.ends()
  @pockets.retain(pocket => {
    pool = if pocket.is_toward_bird { ends.bird } else { ends.spout }
    is_inside = (pocket.at - pool.chamber.centre).length() < shape.ball_radius
    not pocket.has_left_tube() or is_inside and pool.depth_at(pocket.at) > 0.0
  })
}

fn AirPocket.has_left_tube(self) -> Bool {
  (if @is_toward_bird { @at.x } else { -@at.x }) > 42.0
}

fn Specks.swallow(edit self, jar: Jar, is_toward_bird: Bool) {
  radius = F64(jar.design.bore) * 0.3
  at = Point { x: if is_toward_bird { -30.0 } else { 30.0 }, y: tube_y - radius * 0.6 }
  @pockets.push(AirPocket { at, radius, is_toward_bird })
}

fn Specks.leave_beak(edit self, jar: Jar) {
  if @ticks % 14 != 0 { return }
  at = beak_tip.turned(jar.sway.tilt)
  match jar.voice() {
    :whistling(_, loudness) => {
      velocity = Point.toward(70.0 + jar.sway.tilt * 0.2, 30.0)
      @loose.push(Speck { kind: :ripple, at, velocity, size: loudness })
    }
    :bubbling(strength) => {
      velocity = Point.toward(120.0 * @scatter() - 20.0, 34.0)
      @loose.push(Speck {
        kind: :foam,
        at,
        velocity,
        size: 1.5 + 4.0 * @scatter() + 5.0 * strength,
      })
    }
    :silent | :inhaling(_) | :hissing(_) => {}
  }
}

fn Specks.drip(edit self, jar: Jar, microlitres: Int) {
  ml_per_second = F64(microlitres * ticks_per_second) / 1000.0
  if @ticks % (if ml_per_second > 15.0 { 3 } else { 17 }) != 0 { return }
  lip = shape.spout.neck_end() + Point { x: -20.0, y: 2.0 }

  // The spout runs over only when it's brimming, and then too little is left to reach the whistle.
  is_from_beak = jar.water.spout <= brimming_spout
  @loose.push(Speck {
    kind: :drop,
    at: (if is_from_beak { beak_tip } else { lip }).turned(jar.sway.tilt),
    velocity: Point { x: (if is_from_beak { 1.0 } else { -2.0 }) * (12.0 + 10.0 * @scatter()) },
    size: 1.2 + 1.6 * (ml_per_second / 30.0).tanh(),
  })
}

// A number from 0 to 1 that looks random. Steps of the golden ratio never fall into a pattern.
fn Specks.scatter(self) -> F64 { (F64(@ticks) * 0.618034).floor_mod(1.0) }
