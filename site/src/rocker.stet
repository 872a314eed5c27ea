// The controls under the picture, for rocking the jar without dragging it.
import icons { Icon }
import ./exhibit
import ./range { Range }
import ./shape { greatest_tilt }
import ./speaker

const full_tilt = greatest_tilt.to_int_clamped()

pub view Rocker() {
  live is_rocking = exhibit.hand is :rocking(_)
  live aim = exhibit.hand.aim().round().to_int_clamped()

  <div id="rocker" class="rocker">
    <button
      class="primary"
      class.asked={exhibit.search?.step == :rock and not @is_rocking}
      on.click={exhibit.toggle_rocking()}
    >
      <Icon name={if @is_rocking { icons.pause } else { icons.play }}/>
      if @is_rocking { "Stop rocking" } else { "Rock it for me" }
    </button>
    <div class="tilt">
      <span aria-hidden="true">"Spout"</span>
      <Range
        label="Tilt"
        reading={describe_tilt(@aim)}
        min={-full_tilt}
        max={full_tilt}
        amount={@aim}
        on.input={exhibit.prop_at(value)}
      />
      <span aria-hidden="true">"Bird"</span>
    </div>
    <SoundButton/>
  </div>
}

view SoundButton() {
  if speaker.is_unavailable {
    <p role="alert">"This browser can't play the jar's sound."</p>
  } else {
    <button on.click={exhibit.toggle_mute()}>
      <Icon name={if exhibit.is_muted { icons.volume_x } else { icons.volume_2 }}/>
      if exhibit.is_muted { "Unmute" } else { "Mute" }
    </button>
  }
}

fn describe_tilt(degrees: Int) -> Text {
  if degrees == 0 { return "level" }
  "{degrees.abs()}° toward the {if degrees > 0 { "bird" } else { "spout" }}"
}
