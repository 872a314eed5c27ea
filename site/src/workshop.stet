// The sliders that reshape the jar.
import ./exhibit
import ./jar { Design, SecondCavity }
import ./whistle { Cavity }

pub view Workshop() {
  live design = exhibit.jar.design

  <section>
    <h2>"Shape the jar"</h2>
    <Slider
      label="Water"
      reading="{@design.fill.with_commas()} ml"
      amount={@design.fill}
      min={0}
      max={1200}
      step={10}
      on.input={exhibit.redesign(Design { ..@design, fill: value })}
    />
    <Slider
      label="Tube"
      reading="{@design.bore} mm wide"
      amount={@design.bore}
      min={6}
      max={24}
      on.input={exhibit.redesign(Design { ..@design, bore: value })}
    />
    <Slider
      label="Whistle cavity"
      reading={describe_cavity(@design.cavity)}
      amount={@design.cavity}
      min={1}
      max={14}
      on.input={exhibit.redesign(Design { ..@design, cavity: value })}
    />
    <Slider
      label="Second whistle"
      reading={
        if @design.second_cavity is some(cavity) { describe_cavity(cavity) } else { "plugged" }
      }
      amount={@design.second_cavity else 0}
      min={0}
      max={6}
      on.input={exhibit.redesign(Design { ..@design, second_cavity: SecondCavity.of(value) })}
    />
  </section>
}

fn describe_cavity(cavity: Cavity) -> Text {
  pitch = whistle.natural_pitch(cavity).round().to_int_clamped()
  "{cavity} ml, near {pitch.with_commas()} Hz"
}

view Slider(
  label: Str,
  reading: Str,
  amount: Int,
  min: Int,
  max: Int,
  step: Int = 1,
  on.input: Int,
) {
  <div class="slider">
    <span aria-hidden="true">{label}</span>
    <span class="reading" aria-hidden="true">{reading}</span>
    <input
      type="range"
      aria-label={label}
      aria-valuetext={reading}
      min={min}
      max={max}
      step={step}
      value={amount}
      on.input={on.input(value)}
    />
  </div>
}
