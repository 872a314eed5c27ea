// What the page as a whole makes of keys and pointers: the arrows that rock the jar, whether
// anything is being held, and the gestures that let sound start.
import browser
import page
import ./exhibit
import ./hand { Side }
import ./hold { Hold }
import ./speaker { Speaker }

// A tap's click comes just after its finger lifts, and goes to whatever is there by then.
const click_delay = 150ms

var hold = Hold.free
pub live is_holding = @hold is not :free

// Whether the arrow that was pressed last, and so is the one that repeats, went to the jar.
var is_arrow_for_jar = false

pub fn press_key(event: KeyEvent) {
  is_on_slider = focused_slider() is not none
  if is_on_slider { @hold.add(:key_on_slider) }

  // A slider keeps its own arrows, and one that's held with another key is the browser's, as for
  // Back. That's settled as the key goes down, since the focus may move while it's held.
  side = side_of(event.key) else return
  if not event.repeat {
    @is_arrow_for_jar = not (event.alt or event.ctrl or event.meta or is_on_slider)
    if @is_arrow_for_jar { exhibit.press(side) }
  }

  if @is_arrow_for_jar { event.prevent_default() }
}

pub fn release_key(event: KeyEvent) {
  @hold.remove(:key_on_slider)
  if side_of(event.key) is some(side) { exhibit.release(side) }
}

// Someone who has just set a slider with the mouse expects the arrows to rock the jar again.
pub fn leave_slider() {
  if focused_slider() is some(slider) { slider.blur() }
}

fn focused_slider() -> HTMLElement? {
  element = try document.active_element
  if element.matches("[type=range]") { element.as<HTMLElement>() } else { none }
}

fn side_of(key: Str) -> Side? {
  match key {
    "ArrowLeft" => :spout
    "ArrowRight" => :bird
    else => none
  }
}

task watch_hands {
  window.on_pointerdown(event => {
    if not is_on_stuck_jar(event) { @hold.add(:pointer(event.pointer_id)) }
  })

  window.on_pointerup(event => @hold.remove(:pointer(event.pointer_id)))
  window.on_pointercancel(event => @hold.remove(:pointer(event.pointer_id)))

  // A key or a button that's let go in another window is never reported.
  loop {
    await Window.wait_for(["blur"])
    @hold.remove_all()
    exhibit.lose_touch()
  }
}

// No scroll to a control moves a jar that has already reached the top of the screen.
fn is_on_stuck_jar(event: Event) -> Bool {
  event.target?.as<Element>()?.closest(".stage") is not none
    and page.rect(".case") is some(case)
    and case.y <= 0.0
}

task finish_letting_go {
  run while @hold is :letting_go

  await sleep(click_delay)
  @hold = :free
}

task wake_speaker_at_gestures {
  loop {
    await Window.wait_for(["pointerdown", "pointerup", "click", "keydown"])
    Speaker.wake()
  }
}
