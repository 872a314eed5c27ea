import math { pi }

const narrow = Design { fill: 600, bore: 10, cavity: 12 }
const brimming = Design { fill: 1200, bore: 16, cavity: 6 }

// Holds the jar at an angle, and returns its voice at each tick.
fn hold(edit jar: Jar, aim: F64, seconds: Int) -> List<Voice> {
  List.filled_by(seconds * ticks_per_second, _ => {
    jar.tick(aim)
    jar.voice()
  })
}

fn is_note(voice: Voice) -> Bool { voice.is_note() }

test "a jar that's left alone stays silent" {
  var jar = Jar(Design { fill: each(0, 50, 300, 1200), bore: each(6, 24), cavity: 14 })
  expect hold(edit jar, 0.0, 2).all(voice => voice is :silent)
}

test "it sings on the way toward the bird, and draws breath on the way back" {
  var jar = Jar(narrow)
  expect hold(edit jar, 30.0, 4).count(is_note) > 3 * ticks_per_second
  _ = hold(edit jar, 0.0, 1)
  back = hold(edit jar, 0.0, 2)
  expect back.all(voice => voice is :inhaling(_))
}

test "the song ends when the water stops, though the jar is still tilted" {
  var jar = Jar(narrow)
  _ = hold(edit jar, 25.0, 20)
  expect hold(edit jar, 25.0, 1).all(voice => voice is :silent)
}

test "the water finds one level in both chambers" {
  var jar = Jar(Design { fill: 700, bore: 16, cavity: 6 })
  _ = hold(edit jar, 10.0, 20)

  // The spout's centre is then 160 mm × sin 10° = 27.8 mm above the bird's.
  expect (jar.ends().bird.level - jar.ends().spout.level).is_near(27.8, 0.1)
}

test "a tilt that's too gentle moves the water, but only hisses" {
  var jar = Jar(Design { fill: 700, bore: 16, cavity: 2 })
  voices = hold(edit jar, 3.0, 5)
  expect voices.any(voice => voice is :hissing(_)) and not voices.any(is_note)
}

test "a narrow tube keeps the air too slow for a small whistle, even at full tilt" {
  var jar = Jar(Design { fill: 450, bore: 7, cavity: 3 })
  for _ in 0..10 * ticks_per_second {
    jar.tick(35.0)
    expect jar.outflow < 30_000 and jar.voice() is :silent | :hissing(_)
  }
}

test "a brimming jar floods its whistle, which bubbles and dribbles" {
  var jar = Jar(brimming)
  _ = hold(edit jar, 35.0, 1)
  expect jar.is_flooded()
  expect hold(edit jar, 35.0, 1).all(voice => voice is :bubbling(_))
  expect jar.water.spill > 0
  _ = hold(edit jar, 0.0, 6)
  expect not jar.is_flooded()
}

test "a brimming jar spills from its spout, and a half full one doesn't" {
  var full = Jar(brimming), half = Jar(narrow)
  _ = hold(edit full, -35.0, 10)
  _ = hold(edit half, -35.0, 10)
  expect full.water.spill > 100_000 and half.water.spill == 0
}

test "no shaking makes the model fly apart" (design: Design, aims: [i8; 3]) {
  var jar = Jar(design)
  for aim in aims {
    _ = hold(edit jar, F64(aim), 1)
    expect jar.sway.tilt.abs() <= 35.01 and jar.speed.abs() < 3000.0
    expect jar.outflow.abs() < 400_000
    expect F64(jar.water.tube) < shape.tube_capacity(design.bore) + 1.0
  }
}

// Tips the jar toward the spout and then toward the bird, and counts the notes that it sings.
fn notes_in_one_rock(design: Design) -> Int {
  var jar = Jar(design)
  _ = hold(edit jar, -30.0, 5)
  voices = hold(edit jar, 32.0, 6)
  var notes = 0
  for i in 1..voices.size {
    if is_note(voices[i]) and not is_note(voices[i - 1]) { notes += 1 }
  }

  notes
}

test "a wider tube and a smaller cavity turn one long note into a run of short ones" {
  expect notes_in_one_rock(Design { fill: 450, bore: 10, cavity: 12 }) == 1
  expect notes_in_one_rock(Design { fill: 450, bore: 20, cavity: 2 }) >= 8
}

test "more water covers the tube's mouth, and so stops the gulps" {
  expect notes_in_one_rock(Design { fill: 1100, bore: 20, cavity: 2 }) <= 2
}

test "air gulps toward the spout as water goes to the bird, and the other way as it returns" {
  var jar = Jar(Design { fill: 400, bore: 20, cavity: 2 })
  for (aim, is_toward_bird) in [(30.0, false), (-30.0, true)] {
    var directions = Set<Bool>()
    for _ in 0..4 * ticks_per_second {
      jar.tick(aim)
      if jar.gulper.gulp is some(gulp) { directions.add(gulp.is_toward_bird) }
    }

    expect directions == Set.of([is_toward_bird])
  }
}

test "the jug fills a jar with a narrow tube without spilling" {
  var jar = Jar(Design { fill: 0, bore: 8, cavity: 6 })
  jar.redesign(Design { ..jar.design, fill: 1200 })
  for _ in 0..30 * ticks_per_second {
    jar.adjust_fill()
    jar.tick(0.0)
  }

  expect jar.water.poured == 1200 and jar.water.spill == 0
}

test "a tube that's narrowed gives up the water that no longer fits" {
  var jar = Jar(Design { fill: 800, bore: 24, cavity: 6 })
  expect jar.water.tally().tube == 32
  jar.redesign(Design { ..jar.design, bore: 6 })
  _ = hold(edit jar, 0.0, 1)
  expect jar.water.tally().tube == 2
}

test "a narrowed tube drains even if the bird is too full to take its water" {
  var jar = Jar(Design { ..brimming, bore: 24 })
  _ = hold(edit jar, 20.0, 2)
  expect jar.water.tally().bird == 700 and jar.water.tube > 31_000
  jar.redesign(Design { ..jar.design, bore: 6 })
  _ = hold(edit jar, 20.0, 1)

  // It has room for 1,979 microlitres.
  expect jar.water.tube < 2000
}

test "a smaller second whistle joins in only while the air is fastest" {
  var jar = Jar(Design { fill: 600, bore: 14, cavity: 12, second_cavity: 2 })
  var alone = 0, together = 0
  for _ in 0..6 * ticks_per_second {
    jar.tick(30.0)
    if is_note(jar.second_voice()) {
      expect is_note(jar.voice())
      together += 1
    } else if is_note(jar.voice()) {
      alone += 1
    }
  }

  expect alone > 100 and together > 100
}

test "each whistle sings at the pitch of its own cavity" {
  jar = Jar(Design { ..narrow, cavity: 9, second_cavity: 4 })

  // These cavities ring at 800 and 1,200 Hz, and a note starts at four fifths of that.
  expect Jar { ..jar, outflow: 29_000 }.voice() == :whistling(640.0, 0.15)
  expect Jar { ..jar, outflow: 43_000 }.second_voice() == :whistling(960.0, 0.15)
}

test "water doesn't pile up in the tube once the bird is full" {
  var jar = Jar(Design { fill: 1132, bore: 20, cavity: 1 })
  for aim in [18.0, 12.0, 30.0, 35.0] { _ = hold(edit jar, aim, 1) }
  expect jar.water.tally().bird == 700 and jar.water.tally().tube == 22
}

test "no jar goes on sounding once it has been held still for long enough" {
  var jar = Jar(Design { fill: each(30, 260, 640, 1200), bore: each(12, 24), cavity: 14 })
  aim = each(-35.0, 4.0, 35.0)
  _ = hold(edit jar, aim, 80)
  expect hold(edit jar, aim, 2).all(voice => voice is :silent)
}

test "the spout spills only once it's full, and never holds more than fits" {
  var jar = Jar(Design { ..brimming, bore: each(12, 24) })
  for _ in 0..4 * ticks_per_second {
    spilled = jar.water.spill
    jar.tick(-35.0)

    // The ball holds 696,910 microlitres, and its neck holds 19,792.
    expect jar.water.spout <= 716_702
    if jar.water.spill > spilled { expect jar.water.spout == 716_702 }
  }

  expect jar.water.spill > 50_000
}

// The water that it takes to reach the whistle, worked out without the help of shape.stet. The
// whistle is 80 mm from the ball's centre and 32° from its top, so the water has to fill the neck,
// and all of the ball but the cap that's higher than that.
fn water_to_reach_whistle(sway: Sway) -> F64 {
  whistle_height = 80.0 * (32.0 + sway.tilt - sway.slosh).to_radians().cos()
  cap_height = max(55.0 - whistle_height, 0.0)
  699_737.4 - pi * cap_height.powi(2) * (3.0 * 55.0 - cap_height) / 3.0
}

test "the whistle floods within 2 microlitres of where the water reaches it" {
  sway = Sway { tilt: each(-35.0, 0.0, 14.0, 20.0, 35.0), slosh: each(-10.0, 0.0, 3.0, 10.0) }
  needed = water_to_reach_whistle(sway).to_int_clamped()
  for (in_bird, is_under) in [(0, false), (needed - 2, false), (min(needed + 2, 699_737), true)] {
    var water = Water()
    water.pour(700)
    _ = water.move(:spout, :bird, in_bird)
    jar = Jar {
      design: Design { ..narrow, second_cavity: 4 },
      water,
      sway,
      outflow: 90_000,
      air: 0,
    }

    expect jar.is_flooded() == is_under
    for voice in [jar.voice(), jar.second_voice()] {
      expect if is_under { voice is :bubbling(_) } else { voice is :whistling(_, _) }
    }
  }
}

// Rounding once left a full bird a fraction of a microlitre short of flooding, until it leaned far
// enough to dip the whistle below the top of its ball, at 14.6°.
test "a bird that's full to the top doesn't sing when its water sloshes upright" {
  var jar = Jar(Design { fill: 1200, bore: 18, cavity: 14 }), times_blown = 0
  for tick in 0..3 * ticks_per_second {
    jar.tick(if tick / 120 % 2 == 0 { 20.0 } else { 12.0 })
    if jar.space() == 0 and jar.sway.slant() < 14.6 and jar.outflow >= 3000 {
      expect jar.voice() is :bubbling(_)
      times_blown += 1
    }
  }

  expect times_blown > 0
}

test "as a jar sloshes in and out of flood, its whistle follows the water's surface" {
  var jar = Jar(Design { fill: each(900, 1200), bore: 20, cavity: 14 })
  var floodings = 0
  for tick in 0..10 * ticks_per_second {
    was_flooded = jar.is_flooded()
    jar.tick(if tick / 54 % 2 == 0 { 35.0 } else { 15.0 })
    if jar.is_flooded() and not was_flooded { floodings += 1 }
    depth = jar.ends().bird.depth_at(shape.bird.neck_end())
    expect if jar.is_flooded() { depth > -0.02 } else { depth < 0.0 }
  }

  expect floodings >= 4
}

test "a jar that has been put down doesn't gulp once its water has stopped" {
  var jar = Jar(Design { fill: 300, bore: 24, cavity: 3 })
  _ = hold(edit jar, -35.0, 2)
  _ = hold(edit jar, 0.0, 10)
  settled = jar
  _ = hold(edit jar, 0.0, 90)
  expect jar.water == settled.water and settled.gulper.count > 0
  expect jar.gulper.count == settled.gulper.count
}
