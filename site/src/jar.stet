// The whole jar, a tick at a time. Water runs along the tube and squeezes the air in the bird,
// which leaves by the whistle.
import ./air { tick_seconds, ticks_per_second }
import ./design { Cavity, Design }
import ./gulp { Gulper }
import ./shape
import ./sway { Sway }
import ./tube { Ends }
import ./water { Place, Water }
import ./whistle { Voice }

const bird_capacity = shape.bird.capacity().to_int_clamped(0)

// The spout's lip is above the rest of its chamber at any tilt, so it spills only when it's full.
const spout_capacity = shape.spout.capacity().to_int_clamped(0)

// How easily air passes the whistle when it's clear, and when it's under water.
const clear_ease = 13_000.0
const flooded_ease = 4500.0

// Microlitres a second that dribble from the beak, when the whistle is a millimetre under water.
const dribble_ease = 2500.0

// Water that's out of place in the tube evens out by this share a tick.
const evening_out = 0.06

// The jug stops this many microlitres short of the spout's brim, which leaves room for a slosh.
const headroom = 15_000

// `stream` is the water that ran toward the bird in the last tick, and `outflow` is the air that
// left by the whistle. Both are in microlitres a second. `speed` is the stream's, in the tube.
pub type Jar {
  pub readonly design: Design,
  pub readonly water: Water,
  pub readonly sway: Sway = Sway {},
  pub readonly stream: Int = 0,
  pub readonly outflow: Int = 0,
  pub readonly gulper: Gulper = Gulper {},
  air: Int,
  speed: F64 = 0.0,
}
  // Neither chamber ever holds more water than fits.
  claim @water.spout <= spout_capacity and @water.bird <= bird_capacity
  // The bird never breathes out air that it doesn't have.
  claim @air >= 0

// A ball holds 696,910 microlitres. The spout's neck adds 19,792, and the bird's adds 2,827.
claim spout_capacity == 716_702 and bird_capacity == 699_737

// A level jar, whose water has settled.
pub fn Jar.new(design: Design) -> Jar {
  claim result.design == design and result.water.poured == design.fill and result.water.spill == 0
  claim result.has_still_air()

  var water = Water()
  water.pour(design.fill)
  cover = shape.spout.pool(water.spout / 2, 0.0).cover(design.bore)
  _ = water.move(:spout, :tube, whole(shape.tube_capacity(design.bore) * cover))
  _ = water.move(:spout, :bird, water.spout / 2)
  Jar { design, water, air: bird_capacity - water.bird }
}

// Empties the jar and its basin, and fills it afresh without setting it down.
pub fn Jar.start_over(edit self, design: Design) {
  claim @design == design and @water.poured == design.fill and @water.spill == 0
  claim @has_still_air()

  self = Jar { ..Jar(design), sway: @sway }
}

spec fn Jar.has_still_air(self) -> Bool { @outflow == 0 and @air == bird_capacity - @water.bird }

// Moves on by one tick, while a hand turns the jar toward the angle `aim`.
pub fn Jar.tick(edit self, aim: F64) {
  // Rocking never changes how much has been poured in, and spilled water doesn't climb back.
  claim @water.poured == old @water.poured and @water.spill >= old @water.spill

  // Air goes out by the whistles only if the bird's air was squeezed, and really lost that much.
  claim if @outflow > 0 {
    (old @air - @air) * ticks_per_second >= @outflow and @air >= bird_capacity - @water.bird
  }

  // Only what that pressure drives past the whistles counts, and not what escapes along the tube.
  claim @outflow == air.escaping(old @air, @space(), @whistle_ease()) * ticks_per_second

  // Only water squeezes the air, since the bird never draws in more than it has room for.
  claim @air <= max(old @air, @space())

  // Air starts a gulp only while water is running through the tube, and goes the other way.
  claim if @gulper.gulp is some(gulp) and gulp.age == 0 {
    if gulp.is_toward_bird { @stream < 0 } else { @stream > 0 }
  }

  @sway.follow(aim)
  ends = @ends()
  @run_stream(ends)
  @even_out_tube(ends)
  @dribble(ends)
  @gulper.tick(ends, @stream)
  @breathe(ends.air_gap() + @gulper.ease(ends.bore))
}

spec fn Jar.whistle_ease(self) -> F64 {
  if @is_flooded() { flooded_ease } else { clear_ease }
}

// A new fill isn't reached at once. `adjust_fill` works toward it.
pub fn Jar.redesign(edit self, design: Design) {
  claim identical(self, Jar { ..old self, design })

  @design = design
}

// Pours in or takes back one millilitre, to bring the water toward the design's fill.
pub fn Jar.adjust_fill(edit self) {
  spec lack = old @design.fill - old @water.poured
  spec change = if lack < 0 { -1 } else if lack > 0 and (old self).has_room() { 1 } else { 0 }
  claim @water.poured == old @water.poured + change
  claim @water.spill <= old @water.spill

  // The jug reaches only the spout, so it can't push water at the whistle or overfill the tube.
  claim @water.tube <= old @water.tube and @water.bird <= old @water.bird
  claim if change >= 0 { @water.spout == old @water.spout + change * 1000 }
  claim identical(self, Jar { ..old self, water: @water })

  if @water.poured > @design.fill {
    @water.take_back(1)
  } else if @water.poured < @design.fill and @has_room() {
    @water.pour(1)
  }
}

// Pours a millilitre of the spill back in at the spout.
pub fn Jar.return_spill(edit self) {
  spec amount = if (old self).has_room() { min(old @water.spill, 1000) } else { 0 }
  claim @water.poured == old @water.poured
  claim @water.spill == old @water.spill - amount and @water.spout == old @water.spout + amount
  claim identical(self, Jar { ..old self, water: @water })

  if @has_room() { @shift(:spill, :spout, water.microlitres_per_ml) }
}

// Whether the spout is far enough from its brim to take more.
pub fn Jar.has_room(self) -> Bool {
  claim result == (@water.spout <= 716_702 - 15_000)

  @water.spout + headroom <= spout_capacity
}

// A copy that has other air passing its whistles. It's only for hearing and showing.
pub fn Jar.with_outflow(self, outflow: Int) -> Jar { Jar { ..self, outflow } }

// The voices aren't stored, so they can't lag behind the air or the water.
pub fn Jar.voice(self) -> Voice {
  claim (result is :whistling(_, _)) == @can_sound(@design.cavity)
  claim if @is_flooded() { result is :bubbling(_) | :silent }

  whistle.voice_of(@design.cavity, @outflow, @is_flooded())
}

pub fn Jar.second_voice(self) -> Voice {
  claim (result is :whistling(_, _)) == (@design.second_cavity is some(small) and @can_sound(small))
  claim if @is_flooded() { result is :bubbling(_) | :silent }

  cavity = @design.second_cavity else return :silent
  whistle.voice_of(cavity, @outflow, @is_flooded())
}

spec fn Jar.can_sound(self, cavity: Cavity) -> Bool {
  @outflow >= whistle.least_flow(cavity) and not @is_flooded()
}

// Whether the water in the bird has reached the whistle.
pub fn Jar.is_flooded(self) -> Bool {
  // That's when there's no whole microlitre of room left below it, under the sloshing surface.
  spec room_below = shape.bird.brim(@sway.tilt - @sway.slosh).to_int_clamped(0, bird_capacity)
  claim result == (@water.bird >= room_below)

  // However the jar leans, a bird that's full of water can't have a clear whistle.
  claim if @water.bird == bird_capacity { result }

  @water.bird >= shape.bird.brim(@sway.slant()).to_int_clamped(0, bird_capacity)
}

pub fn Jar.ends(self) -> Ends {
  Ends {
    bore: @design.bore,
    tilt: @sway.tilt,
    spout: shape.spout.pool(@water.spout, @sway.slant()),
    bird: shape.bird.pool(@water.bird, @sway.slant()),
  }
}

fn Jar.space(self) -> Int { bird_capacity - @water.bird }

fn Jar.run_stream(edit self, ends: Ends) {
  // The stream is the water that really crossed, and not what the tube could have carried.
  claim @stream == (@water.bird - old @water.bird) * ticks_per_second

  @speed = ends.next_speed(@speed, air.pressure(@air, @space()))

  // As much leaves the tube as enters it, so the stream is counted straight across.
  toward_bird = whole(ends.flow(@speed) * tick_seconds)
  before = @water.bird
  @shift(:spout, :bird, toward_bird)
  @shift(:bird, :spout, -toward_bird)
  @stream = (@water.bird - before) * ticks_per_second
  if @space() == 0 { @speed = min(@speed, 0.0) }
}

// The tube fills from the end that's better covered, and drains to the end that's lower. What a
// full bird has no room for backs up into the spout.
fn Jar.even_out_tube(edit self, ends: Ends) {
  lack = whole((ends.holding() - F64(@water.tube)) * evening_out)
  is_fed_by_bird = ends.bird.cover(ends.bore) > ends.spout.cover(ends.bore)
  @shift(if is_fed_by_bird { :bird } else { :spout }, :tube, lack)
  to_bird = if ends.tilt > 0.0 { min(-lack, @space()) } else { 0 }
  @shift(:tube, :bird, to_bird)
  @shift(:tube, :spout, -lack - to_bird)
}

fn Jar.dribble(edit self, ends: Ends) {
  over_whistle = max(ends.bird.depth_at(shape.bird.neck_end()), 0.0)
  @shift(:bird, :spill, whole(dribble_ease * over_whistle.sqrt() * tick_seconds))
}

// Moves as much of `wanted` as there is. A full bird takes no more, and a full spout runs over. A
// negative amount moves nothing.
fn Jar.shift(edit self, from: Place, to: Place, wanted: Int) {
  require from != to
  claim if to != :spill and @water.spill > old @water.spill { @water.spout == spout_capacity }

  _ = @water.move(from, to, if to == :bird { min(wanted, @space()) } else { wanted })
  _ = @water.move(:spout, :spill, @water.spout - spout_capacity)
}

fn Jar.breathe(edit self, tube_ease: F64) {
  ease = if @is_flooded() { flooded_ease } else { clear_ease }
  through_whistle = air.escaping(@air, @space(), ease)
  @air -= through_whistle
  @outflow = through_whistle * ticks_per_second
  @air -= air.escaping(@air, @space(), tube_ease)
}

fn whole(microlitres: F64) -> Int { microlitres.round().to_int_clamped() }
