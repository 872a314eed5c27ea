#!/usr/bin/env python3
"""Opens the built site on a touch screen, where sound is withheld until a finger lifts."""
import sys
import time
from functools import partial

import chromium
from chromium import BREAKAGES, NOTICE, REFUSABLE, SOUND, TILT

WORDS = "document.body.innerText.includes('Tap for sound')"
MUTED = "document.querySelector('.rocker').innerText.includes('Unmute')"
RUNNING = "window.ear?.context.state == 'running'"
WATER = "[aria-label=Water]"

# The synthesizer doesn't load until `letLoad` is called, as on a slow network.
SLOW_SYNTH = """
const addModule = AudioWorklet.prototype.addModule
const allowed = new Promise(resolve => window.letLoad = resolve)
AudioWorklet.prototype.addModule = function (...args) {
  window.loading = true
  return allowed.then(() => addModule.apply(this, args))
}
"""

# Whether a touch anywhere on the words would reach the picture, and miss the jar.
IS_CLEAR = """(() => {
  const box = document.querySelector('.tap-for-sound').getBoundingClientRect()
  for (let x = box.left; x <= box.right; x += 2) {
    for (let y = box.top; y <= box.bottom; y += 2) {
      const touched = document.elementFromPoint(x, y)
      if (!touched?.closest('.stage') || touched.closest('#jar')) return false
    }
  }
  return box.width > 50
})()"""


def open_on_phone(tab, first="", screen=(390, 844)):
    size = {"width": screen[0], "height": screen[1], "deviceScaleFactor": 1, "mobile": True}
    tab.call("Emulation.setDeviceMetricsOverride", **size)
    tab.call("Emulation.setTouchEmulationEnabled", enabled=True)
    tab.open_site(first)
    tab.wait_for("the jar", "!!document.querySelector('.stage')")


def drag_toward_bird(tab):
    tab.finger("touchStart", tab.place(".stage", 0.75, 0.25))
    tab.finger("touchMove", tab.place(".stage", 0.8, 0.65))
    tab.wait_for("the jar to tilt", f"{TILT} > 25")


def first_drag_by_finger(tab):
    open_on_phone(tab)
    tab.wait_for("the words", WORDS)
    drag_toward_bird(tab)
    time.sleep(1)
    if tab.evaluate(SOUND) or not tab.evaluate(WORDS):
        sys.exit("a first drag should be silent, with the words still showing")

    tab.finger("touchEnd")
    tab.wait_for("the words to go", f"!{WORDS}")
    tab.wait_for("the jar to settle", f"Math.abs({TILT}) < 0.5 && loudest().decibels < -70")
    drag_toward_bird(tab)
    tab.wait_for("the next drag to be heard", SOUND)


def first_drag_by_mouse(tab):
    tab.open_site()
    tab.wait_for("the jar, with no words", f"!!document.querySelector('.stage') && !{WORDS}")
    tab.mouse("mousePressed", 0.75, 0.25, "left", 1)
    tab.mouse("mouseMoved", 0.8, 0.65, "left", 1)
    tab.wait_for("the first drag to be heard", SOUND)


def words_are_clear_of_the_jar(tab, screen):
    open_on_phone(tab, screen=screen)
    tab.wait_for("the words", WORDS)
    for tilt in range(-35, 36, 2):
        turn = f"document.querySelector('#jar').setAttribute('transform', 'rotate({tilt})')"
        if not tab.evaluate(f"{turn}; {IS_CLEAR}"):
            sys.exit(f"on a screen of {screen}, the words are out of place at a tilt of {tilt}")


def tap(tab, selector):
    tab.evaluate(f"document.querySelector('{selector}').scrollIntoView()")
    tab.finger("touchStart", tab.place(selector, 0.5, 0.5))
    tab.finger("touchEnd")


def expect_truth(tab, when, state):
    """Waits for a state, in which the words must show just if nothing else explains a silence."""
    tab.wait_for(when, state)
    truth = f"{WORDS} == !({RUNNING} || {MUTED} || {NOTICE})"
    tab.wait_for(f"the page to tell the truth, {when}", f"{state} && {truth}")


def any_tap_will_do(tab, selector):
    open_on_phone(tab)
    expect_truth(tab, "at the start", "!window.ear")
    tap(tab, selector)
    expect_truth(tab, f"after a tap on {selector}", RUNNING)


def every_silence_is_explained(tab):
    open_on_phone(tab, SLOW_SYNTH + REFUSABLE)
    tap(tab, "h1")
    tab.wait_for("the synthesizer to be asked for", "window.loading")
    time.sleep(0.5)
    expect_truth(tab, "while the synthesizer loads", "!window.ear")
    tab.click("Mute")
    expect_truth(tab, "while muted", MUTED)
    tab.click("Unmute")
    expect_truth(tab, "once unmuted", f"!{MUTED}")
    tab.evaluate("letLoad()")
    expect_truth(tab, "once it has loaded", RUNNING)

    tab.evaluate("isRefusing = true; ear.context.suspend()")
    expect_truth(tab, "after an interruption", f"!({RUNNING})")
    tap(tab, "h1")
    expect_truth(tab, "after a refusal", NOTICE)
    tab.evaluate("isRefusing = false")
    tap(tab, "h1")
    expect_truth(tab, "once the sound is back", f"{RUNNING} && !{NOTICE}")


def no_tap_is_asked_for_in_vain(tab, breakage):
    open_on_phone(tab, breakage)
    tap(tab, "h1")
    expect_truth(tab, f"after {breakage}", NOTICE)


def swipe_up_the_margin(tab, seconds):
    """Returns where the finger ends, still down. The browser takes its speed from the times."""
    start = time.time()
    for step in range(8):
        place = {"x": 8, "y": 800 - 12 * step, "id": 0}
        kind = "touchMove" if step else "touchStart"
        touch = {"type": kind, "touchPoints": [place], "timestamp": start + seconds * step / 8}
        tab.call("Input.dispatchTouchEvent", **touch)
    return place, start + seconds


def open_with_tall_slider(tab):
    """The slider is made tall enough to hit while the page is moving, and the page long."""
    open_on_phone(tab)
    tab.evaluate(f"document.querySelector('{WATER}').style.height = '9000px'")
    time.sleep(0.3)


def expect_water(tab, reading, when):
    time.sleep(0.3)
    if (shown := tab.evaluate("document.querySelector('.reading').innerText")) != reading:
        sys.exit(f"{when}, Water reads {shown}")
    print(f"ok: {when}, Water reads {shown}")


def a_touch_that_stops_a_scroll_is_no_tap(tab):
    open_with_tall_slider(tab)
    _, end = swipe_up_the_margin(tab, 0.02)
    tab.call("Input.dispatchTouchEvent", type="touchEnd", touchPoints=[], timestamp=end)
    tab.wait_for("the page to coast", "scrollY > 150")
    for reading, when in [("450 ml", "once it's stopped"), ("1,200 ml", "after a second tap")]:
        tab.finger("touchStart", {"x": 372, "y": 780})
        tab.finger("touchEnd")
        expect_water(tab, reading, when)


def a_finger_that_joins_a_scroll_moves_nothing(tab):
    open_with_tall_slider(tab)
    first, _ = swipe_up_the_margin(tab, 0.02)
    tab.wait_for("the page to scroll", "scrollY > 0")
    tab.finger("touchStart", first, {"x": 372, "y": 780, "id": 1})
    tab.finger("touchMove", first, {"x": 300, "y": 780, "id": 1})
    tab.finger("touchEnd")
    expect_water(tab, "450 ml", "after a second finger joined a scroll")


def a_tap_just_beside_a_slider_sets_it(tab):
    open_on_phone(tab)
    time.sleep(0.3)
    tab.finger("touchStart", {**tab.place(WATER, 0.995, 1.1), "radiusX": 14, "radiusY": 14})
    tab.finger("touchEnd")
    expect_water(tab, "1,200 ml", "after a tap just below its track")


def a_step_shows_while_the_jar_is_held(tab):
    open_on_phone(tab, screen=(360, 640))
    tab.evaluate("document.querySelector('[aria-label$=Duet]').click()")
    tab.wait_for("the search to scroll", "scrollY > 0")
    jar = tab.place(".stage", 0.5, 0.5)
    drag_toward_bird(tab)
    tab.slide("Second whistle", 3)
    top = "document.querySelector('.primary').getBoundingClientRect().top"
    foot = "document.querySelector('.case').getBoundingClientRect().bottom"
    tab.wait_for("the button to come out from under the jar", f"{top} > {foot}")
    if tab.place(".stage", 0.5, 0.5) != jar:
        sys.exit("the jar moved under a finger")


if __name__ == "__main__":
    places = ["h1", ".stage", "[type=range]", "li button", "button:disabled"]
    screens = [(390, 844), (320, 568), (844, 390), (1180, 820)]
    chromium.run(
        *(partial(any_tap_will_do, selector=selector) for selector in places),
        every_silence_is_explained,
        *(partial(no_tap_is_asked_for_in_vain, breakage=breakage) for breakage in BREAKAGES),
        first_drag_by_finger,
        first_drag_by_mouse,
        a_touch_that_stops_a_scroll_is_no_tap,
        a_finger_that_joins_a_scroll_moves_nothing,
        a_tap_just_beside_a_slider_sets_it,
        a_step_shows_while_the_jar_is_held,
        *(partial(words_are_clear_of_the_jar, screen=screen) for screen in screens),
    )
