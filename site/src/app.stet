// A museum exhibit of a whistling jar, which the visitor rocks, reshapes and listens to.
import ./exhibit
import ./stage { Stage }

view Page() {
  <main class="dark">
    <section class="case">
      <header>
        <h1>"The Jar That Whistles"</h1>
      </header>
      <Stage/>
      <input
        type="range"
        aria-label="Tilt"
        min="-35"
        max="35"
        value={exhibit.jar.sway.tilt.round().to_int_clamped()}
        on.input={exhibit.prop_at(value)}
      />
    </section>
  </main>
}
