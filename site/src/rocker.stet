// The controls under the picture, for rocking the jar without dragging it.
import icons { Icon }
import ./exhibit
import ./shape { greatest_tilt }

pub view Rocker() {
  live is_rocking = exhibit.hand is :rocking(_)
  live aim = exhibit.hand.aim().round().to_int_clamped()

  <div class="rocker">
    <button class="primary" on.click={exhibit.toggle_rocking()}>
      <Icon name={if @is_rocking { icons.pause } else { icons.play }}/>
      if @is_rocking { "Stop rocking" } else { "Rock it for me" }
    </button>
    <div class="tilt">
      <span aria-hidden="true">"Spout"</span>
      // A slider keeps its own arrow keys.
      <input
        type="range"
        aria-label="Tilt"
        aria-valuetext={describe_tilt(@aim)}
        min={-greatest_tilt}
        max={greatest_tilt}
        value={@aim}
        on.input={exhibit.prop_at(value)}
        on.keydown={event.stop_propagation()}
      />
      <span aria-hidden="true">"Bird"</span>
    </div>
  </div>
}

fn describe_tilt(degrees: Int) -> Text {
  if degrees == 0 { return "level" }
  "{degrees.abs()}° toward the {if degrees > 0 { "bird" } else { "spout" }}"
}
