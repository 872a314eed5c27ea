// A gauge of the air that's passing the whistles, with a mark where each begins to sing.
import ./design { Cavity }
import ./exhibit
import ./whistle

// The gauge runs this many microlitres a second to each side of its middle.
const full_scale = 130_000.0

pub view Gauge() {
  live jar = exhibit.puff.through(exhibit.jar)
  live needle = percent_along(@jar.outflow)

  <section>
    <h2>"Air at the whistle"</h2>
    <svg viewBox="0 0 100 10" preserveAspectRatio="none" aria-hidden="true">
      <rect class="track" y="2" width="100" height="6"/>
      <rect
        class="flow-bar"
        class.singing={@jar.voice().is_note() or @jar.second_voice().is_note()}
        class.flooded={@jar.is_flooded()}
        x={min(@needle, 50.0)}
        y="2"
        width={(@needle - 50.0).abs().round_to(1)}
        height="6"
      />
      <rect class="zero" x="49.8" y="2" width="0.4" height="6"/>
      <Threshold cavity={@jar.design.cavity}/>
      if @jar.design.second_cavity is some(cavity) { <Threshold cavity={cavity}/> }
    </svg>
    <div class="ends" aria-hidden="true"><span>"drawn in"</span><span>"driven out"</span></div>
    <p class="condition">
      if @jar.is_flooded() {
        "Flooded, so it can only bubble."
      } else if @jar.water.poured == 0 {
        "The jar is dry, so add some water."
      } else {
        "It sings at {whistle.least_flow(@jar.design.largest_cavity()) / 1000} ml a second or more."
      }
    </p>
  </section>
}

view Threshold(cavity: Cavity) {
  <rect class="threshold" x={percent_along(whistle.least_flow(cavity))} width="0.8" height="10"/>
}

fn percent_along(outflow: Int) -> F64 {
  (50.0 + 50.0 * F64(outflow) / full_scale).clamp(0.0, 100.0).round_to(1)
}
