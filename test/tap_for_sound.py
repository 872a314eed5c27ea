#!/usr/bin/env python3
"""Checks "Tap for sound" on a touch screen, where sound is withheld until a finger lifts."""
import sys
import time
from functools import partial

import chromium
from chromium import BREAKAGES, NOTICE, REFUSABLE, SOUND, TILT

WORDS = "document.body.innerText.includes('Tap for sound')"
MUTED = "document.querySelector('.rocker').innerText.includes('Unmute')"
RUNNING = "window.ear?.context.state == 'running'"

# The synthesizer doesn't load until `letLoad` is called, as on a slow network.
SLOW_SYNTH = """
const addModule = AudioWorklet.prototype.addModule
const allowed = new Promise(resolve => window.letLoad = resolve)
AudioWorklet.prototype.addModule = function (...args) {
  window.loading = true
  return allowed.then(() => addModule.apply(this, args))
}
"""

# Whether a touch anywhere on the words would reach the picture, and miss the jar.
IS_CLEAR = """(() => {
  const box = document.querySelector('.tap-for-sound').getBoundingClientRect()
  for (let x = box.left; x <= box.right; x += 2) {
    for (let y = box.top; y <= box.bottom; y += 2) {
      const touched = document.elementFromPoint(x, y)
      if (!touched?.closest('.stage') || touched.closest('#jar')) return false
    }
  }
  return box.width > 50
})()"""


def first_drag_by_finger(tab):
    tab.open_on_phone()
    tab.wait_for("the words", WORDS)
    tab.swipe_jar_toward_bird()
    time.sleep(1)
    if tab.evaluate(SOUND) or not tab.evaluate(WORDS):
        sys.exit("a first drag should be silent, with the words still showing")

    tab.finger("touchEnd")
    tab.wait_for("the words to go", f"!{WORDS}")
    tab.wait_for("the jar to settle", f"Math.abs({TILT}) < 0.5 && loudest().decibels < -70")
    tab.swipe_jar_toward_bird()
    tab.wait_for("the next drag to be heard", SOUND)


def first_drag_by_mouse(tab):
    tab.open_site()
    tab.wait_for("the jar, with no words", f"!!document.querySelector('.stage') && !{WORDS}")
    tab.mouse("mousePressed", 0.75, 0.25, "left", 1)
    tab.mouse("mouseMoved", 0.8, 0.65, "left", 1)
    tab.wait_for("the first drag to be heard", SOUND)


def words_are_clear_of_the_jar(tab, screen):
    tab.open_on_phone(screen=screen)
    tab.wait_for("the words", WORDS)
    for tilt in range(-35, 36, 2):
        turn = f"document.querySelector('#jar').setAttribute('transform', 'rotate({tilt})')"
        if not tab.evaluate(f"{turn}; {IS_CLEAR}"):
            sys.exit(f"on a screen of {screen}, the words are out of place at a tilt of {tilt}")


def tap(tab, selector):
    tab.evaluate(f"document.querySelector('{selector}').scrollIntoView()")
    tab.finger("touchStart", tab.place(selector, 0.5, 0.5))
    tab.finger("touchEnd")


def expect_truth(tab, when, state):
    """Waits for a state, in which the words must show just if nothing else explains a silence."""
    tab.wait_for(when, state)
    truth = f"{WORDS} == !({RUNNING} || {MUTED} || {NOTICE})"
    tab.wait_for(f"the page to tell the truth, {when}", f"{state} && {truth}")


def any_tap_will_do(tab, selector):
    tab.open_on_phone()
    expect_truth(tab, "at the start", "!window.ear")
    tap(tab, selector)
    expect_truth(tab, f"after a tap on {selector}", RUNNING)


def every_silence_is_explained(tab):
    tab.open_on_phone(SLOW_SYNTH + REFUSABLE)
    tap(tab, "h1")
    tab.wait_for("the synthesizer to be asked for", "window.loading")
    time.sleep(0.5)
    expect_truth(tab, "while the synthesizer loads", "!window.ear")
    tab.click("Mute")
    expect_truth(tab, "while muted", MUTED)
    tab.click("Unmute")
    expect_truth(tab, "once unmuted", f"!{MUTED}")
    tab.evaluate("letLoad()")
    expect_truth(tab, "once it has loaded", RUNNING)

    tab.evaluate("isRefusing = true; ear.context.suspend()")
    expect_truth(tab, "after an interruption", f"!({RUNNING})")
    tap(tab, "h1")
    expect_truth(tab, "after a refusal", NOTICE)
    tab.evaluate("isRefusing = false")
    tap(tab, "h1")
    expect_truth(tab, "once the sound is back", f"{RUNNING} && !{NOTICE}")


def no_tap_is_asked_for_in_vain(tab, breakage):
    tab.open_on_phone(breakage)
    tap(tab, "h1")
    expect_truth(tab, f"after {breakage}", NOTICE)


if __name__ == "__main__":
    places = ["h1", ".stage", "[type=range]", "li button", "button:disabled"]
    screens = [(390, 844), (320, 568), (844, 390), (1180, 820)]
    chromium.run(
        *(partial(any_tap_will_do, selector=selector) for selector in places),
        every_silence_is_explained,
        *(partial(no_tap_is_asked_for_in_vain, breakage=breakage) for breakage in BREAKAGES),
        first_drag_by_finger,
        first_drag_by_mouse,
        *(partial(words_are_clear_of_the_jar, screen=screen) for screen in screens),
    )
