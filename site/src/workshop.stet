// The sliders that reshape the jar.
import ./design { Slider }
import ./exhibit
import ./range { Range }
import ./whistle

pub view Workshop() {
  <section>
    <header>
      <h2>"Shape the jar"</h2>
      <PuffButton/>
    </header>
    for slider in Slider.all { <SliderRow slider={slider}/> }
  </section>
}

// A finger makes no click while another is holding the jar, so its lifting counts too. If a click
// does follow, that's a press during the puff.
view PuffButton() {
  <button
    class="small"
    on.click={exhibit.try_whistle()}
    on.pointerup={if event.touch { exhibit.try_whistle() }}
  >
    "Try the whistle"
  </button>
}

view SliderRow(slider: Slider) {
  live amount = exhibit.design.setting(slider)
  live reading = describe(slider, @amount)
  live move = exhibit.search?.move()
  live mark = if @move?.slider == slider { @move?.mark } else { none }

  <div id="slider-{slider.name}" class="slider" class.asked={@mark is not none}>
    <span aria-hidden="true">{slider.label}</span>
    <span class="reading" aria-hidden="true">{@reading}</span>
    if @mark is some(span) {
      // It reaches a little past its ends, but never so far that a press on it picks another notch.
      length = F64(slider.travel())
      reach = (0.4 * F64(slider.notch)).clamp(0.0, 0.02 * length)
      <div class="rail">
        <div
          class="mark"
          style.left="{100.0 * (F64(span.low - slider.least) - reach) / length}%"
          style.width="{100.0 * (F64(span.high - span.low) + 2.0 * reach) / length}%"
        ></div>
      </div>
    }
    <Range
      label={slider.label}
      reading={@reading}
      min={slider.least}
      max={slider.most}
      step={slider.notch}
      amount={@amount}
      on.input={exhibit.redesign(exhibit.design.with_setting(slider, value))}
    />
  </div>
}

fn describe(slider: Slider, amount: Int) -> Text {
  size = "{amount.with_commas()} {slider.unit}"
  match slider {
    :water => size
    :tube => "{size} wide"
    :second if amount == slider.least => "plugged"
    :cavity | :second => {
      pitch = whistle.natural_pitch(amount).round().to_int_clamped()
      "{size}, near {pitch.with_commas()} Hz"
    }
  }
}
