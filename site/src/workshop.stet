// The sliders that reshape the jar.
import ./exhibit
import ./jar { Design, SecondCavity }
import ./range { Range }
import ./whistle { Cavity }
import ./wording
import ./zones

pub view Workshop() {
  live design = exhibit.jar.design

  <section>
    <header>
      <h2>"Shape the jar"</h2>
      <PuffButton/>
    </header>
    <Slider
      slider={:water}
      reading="{@design.fill.with_commas()} ml"
      amount={@design.fill}
      min={0}
      max={1200}
      step={10}
      on.input={exhibit.redesign(Design { ..@design, fill: value })}
    />
    <Slider
      slider={:tube}
      reading="{@design.bore} mm wide"
      amount={@design.bore}
      min={6}
      max={24}
      on.input={exhibit.redesign(Design { ..@design, bore: value })}
    />
    <Slider
      slider={:cavity}
      reading={describe_cavity(@design.cavity)}
      amount={@design.cavity}
      min={1}
      max={14}
      on.input={exhibit.redesign(Design { ..@design, cavity: value })}
    />
    <Slider
      slider={:second}
      reading={
        if @design.second_cavity is some(cavity) { describe_cavity(cavity) } else { "plugged" }
      }
      amount={@design.second_cavity else 0}
      min={0}
      max={6}
      on.input={exhibit.redesign(Design { ..@design, second_cavity: SecondCavity.of(value) })}
    />
  </section>
}

// A finger makes no click while another is holding the jar, so its lifting counts too. If a click
// does follow, that's a press during the puff.
view PuffButton() {
  <button
    class="small"
    on.click={exhibit.try_whistle()}
    on.pointerup={if event.touch { exhibit.try_whistle() }}
  >
    "Try the whistle"
  </button>
}

fn describe_cavity(cavity: Cavity) -> Text {
  pitch = whistle.natural_pitch(cavity).round().to_int_clamped()
  "{cavity} ml, near {pitch.with_commas()} Hz"
}

view Slider(
  slider: zones.Slider,
  reading: Str,
  amount: Int,
  min: Int,
  max: Int,
  step: Int = 1,
  on.input: Int,
) {
  live move = exhibit.search?.move()
  live mark = if @move?.slider == slider { @move?.mark } else { none }

  <div id="slider-{slider.name}" class="slider" class.asked={@mark is not none}>
    <span aria-hidden="true">{wording.label(slider)}</span>
    <span class="reading" aria-hidden="true">{reading}</span>
    if @mark is some(span) {
      // It reaches a little past its ends, but never so far that a press on it picks another notch.
      length = F64(max - min)
      reach = (0.4 * F64(step)).clamp(0.0, 0.02 * length)
      <div class="rail">
        <div
          class="mark"
          style.left="{100.0 * (F64(span.low - min) - reach) / length}%"
          style.width="{100.0 * (F64(span.high - span.low) + 2.0 * reach) / length}%"
        ></div>
      </div>
    }
    <Range
      label={wording.label(slider)}
      reading={reading}
      min={min}
      max={max}
      step={step}
      amount={amount}
      on.input={on.input(value)}
    />
  </div>
}
