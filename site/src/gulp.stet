// When a stream pours out of the tube into the air, air slips back along the tube in gulps, as it
// does into an upturned bottle. Each gulp robs the whistle for a moment, and that's what breaks one
// long note into a warble or a run of chirps.
import math { pi }
import ./air { tick_seconds }
import ./design { Bore }
import ./tube { Ends }

// Water fills a tube this narrow, and leaves no way past for a bubble.
const widest_smooth_bore = 10

// No two gulps in a row are quite alike. These scale the wait before each one, in turn.
const unevenness = [0.0, -0.3, 0.35, -0.15, -0.35, 0.6, 0.1]

// A gulp that's under way. `age` counts its ticks.
pub data Gulp { is_toward_bird: Bool, age: Size = 0 }

// `poured` is the water, in microlitres, that has left the tube since the last gulp.
pub data Gulper { gulp: Gulp? = none, poured: F64 = 0.0, count: Size = 0 }

// `stream` is the water that ran toward the bird in this tick, in microlitres a second.
pub fn Gulper.tick(edit self, ends: Ends, stream: Int) {
  if edit @gulp is some(gulp) {
    gulp.age += 1
    if gulp.age >= gulp_ticks(ends.bore) { @gulp = none }
    return
  }

  if stream == 0 { return }
  outlet = if stream > 0 { ends.bird } else { ends.spout }
  if ends.bore <= widest_smooth_bore or outlet.cover(ends.bore) >= 1.0 { return }
  @poured += F64(stream).abs() * tick_seconds
  if @poured >= @water_before_gulp(ends.bore) {
    self = Gulper { gulp: Gulp { is_toward_bird: stream < 0 }, count: @count + 1 }
  }
}

// A wider tube takes longer gulps, and takes them less often.
fn gulp_ticks(bore: Bore) -> Int { bore + 2 }

fn Gulper.water_before_gulp(self, bore: Bore) -> F64 {
  4000.0 + 1200.0 * spare_width(bore) * (1.0 + unevenness[@count % unevenness.size])
}

fn spare_width(bore: Bore) -> F64 { F64(max(bore - widest_smooth_bore, 0)) }

// The ease with which air passes along the tube just now. A gulp opens and closes smoothly.
pub fn Gulper.ease(self, bore: Bore) -> F64 {
  gulp = @gulp else return 0.0
  opening = (pi * F64(gulp.age) / F64(gulp_ticks(bore))).sin().powi(2)
  1700.0 * spare_width(bore).powi(2) * opening
}
