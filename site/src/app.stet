// A museum exhibit of a whistling jar, which the visitor rocks, reshapes and listens to.
import ./exhibit
import ./hand { Side }
import ./rocker { Rocker }
import ./stage { Stage }

view Page() {
  <main
    class="dark"
    on.keydown={press_key(event)}
    on.keyup={if side_of(event.key) is some(side) { exhibit.release(side) }}
  >
    <section class="case">
      <header>
        <h1>"The Jar That Whistles"</h1>
        <p>
          "Drag the jar to rock it"
          <span class="wide-only">", or hold " <kbd>"←"</kbd> " and " <kbd>"→"</kbd></span> "."
        </p>
      </header>
      <Stage/>
      <Rocker/>
    </section>
  </main>
}

// An arrow that's held with another key is the browser's, as for Back.
fn press_key(event: KeyEvent) {
  side = side_of(event.key) else return
  if event.alt or event.ctrl or event.meta { return }
  event.prevent_default()
  if not event.repeat { exhibit.press(side) }
}

fn side_of(key: Str) -> Side? {
  match key {
    "ArrowLeft" => :spout
    "ArrowRight" => :bird
    else => none
  }
}
