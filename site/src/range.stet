// The browser's own slider, except that a touch which scrolls the page leaves it alone.
import browser
import ./finger { Finger, Landing }
import ./point { Point }

pub view Range(
  label: Str,
  reading: Str,
  amount: Int,
  min: Int,
  max: Int,
  step: Int = 1,
  on.input: Int,
) {
  var finger = Finger.away

  // A lone finger that lands on a coasting page can't be canceled.
  fn land(touch: TouchEvent) {
    if touch.target_touches.size > 1 { return }
    is_braking = touch.touches.size == 1 and not touch.cancelable
    @finger.land(Landing { at: place_of(touch), is_braking })
  }

  fn lift(touch: TouchEvent) {
    if touch.target_touches.is_empty() and @finger.lift() is some(setting) { on.input(setting) }
  }

  <input
    type="range"
    aria-label={label}
    aria-valuetext={reading}
    min={min}
    max={max}
    step={step}
    value={amount}
    on.input={if @finger.allows(value) { on.input(value) }}
    on.pointerdown={@finger.pointer_down()}
    on.pointerup={@finger.pointer_up()}
    on.pointercancel={@finger.cancel()}
    on.touchstart={land(touch_of(event.handle))}
    on.touchmove={@finger.move(place_of(touch_of(event.handle)))}
    on.touchend={lift(touch_of(event.handle))}
    on.touchcancel={@finger = :away}
  />
}

// The page's outermost element has to call this at every touchstart. It does nothing, but a touch
// that lands where nothing listens can't be canceled. The browser passes a touch that's just beside
// a slider on to it, and `land` would then take that tap for a stop to a scroll.
pub fn keep_touch_cancelable() {}

fn touch_of(handle: EventHandle) -> TouchEvent {
  browser.event_of(handle)?.as<TouchEvent>() else panic("it isn't a touch")
}

fn place_of(touch: TouchEvent) -> Point {
  first = touch.target_touches[0]
  Point { x: first.client_x, y: first.client_y }
}
