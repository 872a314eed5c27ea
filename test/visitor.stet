// A visitor who plays with a jar at random, and then follows a search's advice to the letter.
import random { Rng }
import /site/src/air { ticks_per_second }
import /site/src/design { Design, SecondCavity, Slider }
import /site/src/hand { Rock, Side }
import /site/src/jar { Jar }
import /site/src/listener { Call }
import /site/src/search { Search }
import /site/src/wording
import ./rig { Rig }

// The visitor presses "Rock it for me", or does what the step's words say with the arrow keys.
pub table Way | seconds: Int {
  button      | 30
  by_hand     | 60
}

// The limits are one move of each slider, one pouring back, and the way's seconds of rocking.
pub type Outcome = found | moved_twice | poured_twice | nothing_to_pour | out_of_time

type Visitor { rig: Rig, search: Search? = none }

// The seed decides what the jar has been through before it's given this design, where each slider
// is put within its mark, and how long the visitor takes over each step.
pub fn follow_advice(call: Call, design: Design, seed: Int, way: Way = :button) -> Outcome {
  var rng = random.new(seed)
  first_design = if rng.chance(0.5) { design } else { any_design(edit rng) }
  var visitor = Visitor { rig: Rig { jar: Jar(first_design) } }
  visitor.fiddle(edit rng)
  visitor.rig.jar.redesign(design)
  visitor.fiddle(edit rng)
  visitor.search = Search(call, visitor.rig.jar, visitor.rig.jug.is_spill_asked_for)

  var moved = List<Slider>(), has_poured = false, ticks_rocked = 0, still_ticks = 0
  loop {
    if ticks_rocked == 0 { visitor.wait(any_pause(edit rng)) }
    step = visitor.search?.step else return :found
    match step {
      :move(move) => {
        if moved.has(move.slider) { return :moved_twice }
        moved.push(move.slider)
        notch = if move.slider == :water { 10 } else { 1 }
        within = move.mark.low + notch * rng.below((move.mark.high - move.mark.low) / notch + 1)
        to = [move.mark.low, move.mark.high, within][rng.below(3)]
        visitor.rig.jar.redesign(moved_to(visitor.rig.jar.design, move.slider, to))
      }
      :pour => {
        if has_poured { return :poured_twice }
        if visitor.rig.jar.water.tally().spill == 0 { return :nothing_to_pour }
        has_poured = true
        if way == :by_hand or visitor.rig.hand is :propping(_) { visitor.rig.hand = :propping(0.0) }
        visitor.rig.jug.ask_for_spill()
        still_ticks = 0
        if way == :by_hand { visitor.wait(any_pause(edit rng)) }
      }
      :rock => {
        if ticks_rocked == way.seconds * ticks_per_second { return :out_of_time }
        if way == :by_hand {
          // The water has stopped once it has run at under a millilitre a second, for a second.
          if still_ticks < ticks_per_second {
            still_ticks = if visitor.rig.jar.stream.abs() < 1000 { still_ticks + 1 } else { 0 }
          }

          held = side_to_hold(wording.words_for(call, step), still_ticks == ticks_per_second)
          visitor.rig.hand = if held is some(side) { :pressing([side]) } else { :away }
        } else if visitor.rig.hand is not :rocking(_) {
          visitor.rig.hand = :rocking(Rock { toward: :bird })
        }

        ticks_rocked += 1
      }
    }

    visitor.wait(1)
  }
}

// A step to rock says where to wait for the water, and then which way to hold the jar. None is
// level.
pub fn side_to_hold(words: Str, has_water_stopped: Bool) -> Side? {
  (first, some(second)) =
    words.cut_text("until the water stops") else panic("the step doesn't say how to rock the jar")
  Side.all.first_where(side => (if has_water_stopped { second } else { first }).contains(side.name))
}

pub fn any_design(edit rng: Rng) -> Design {
  Design {
    fill: 10 * rng.below(121),
    bore: 6 + rng.below(19),
    cavity: 1 + rng.below(14),
    second_cavity: if rng.chance(0.5) { none } else { 1 + rng.below(6) },
  }
}

pub fn moved_to(design: Design, slider: Slider, to: Int) -> Design {
  match slider {
    :water => Design { ..design, fill: to }
    :tube => Design { ..design, bore: to }
    :cavity => Design { ..design, cavity: to }
    :second => Design { ..design, second_cavity: SecondCavity.of(to) }
  }
}

fn any_pause(edit rng: Rng) -> Int {
  rng.below([0, 0, 1, 3, 10, 60][rng.below(6)] * ticks_per_second + 1)
}

fn Visitor.fiddle(edit self, edit rng: Rng) {
  @rig.hand = match rng.below(6) {
    0 => :away
    1 | 2 => :propping(35.0)
    3 => :propping(-35.0)
    4 => :propping(F64(rng.below(71) - 35))
    else => :rocking(Rock { toward: :bird })
  }

  if rng.chance(0.1) { @rig.jug.ask_for_spill() }
  @wait(any_pause(edit rng))
}

fn Visitor.wait(edit self, ticks: Int) {
  for _ in 0..ticks {
    calls = @rig.tick()
    if edit @search is some(search) { search.follow(@rig.jar, @rig.jug.is_spill_asked_for) }
    if @search is some(search) and calls.has(search.call) {
      @search = none
      return
    }
  }
}
