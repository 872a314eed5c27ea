#!/usr/bin/env python3
"""Presses "Try the whistle" in Chromium, with its real clock, keys, mouse and touches."""
import sys
import time
from functools import partial

import chromium

BUTTON = "section:has(.slider) button"

# The trace has 40 bars for each puff, however slowly the machine draws them.
PUFFS = """[...document.querySelectorAll('#roll .first')]
  .map(path => path.getAttribute('d').split('M').length - 1)
  .reduce((sum, bars) => sum + bars, 0) / 40"""

# The synthesizer takes longer to load than a puff lasts, as on a slow network.
LATE_SYNTH = """
const addModule = AudioWorklet.prototype.addModule
AudioWorklet.prototype.addModule = function (...args) {
  const loaded = addModule.apply(this, args)
  return new Promise(resolve => setTimeout(resolve, 550)).then(() => loaded)
}
"""

NO_SYNTH = "AudioWorklet.prototype.addModule = () => new Promise(() => {})"

# Notes each moment, on the audio's own clock, at which the opening jar's note is the loudest sound.
TIME_THE_NOTE = """
window.moments = []
setInterval(() => {
  if (!window.ear) return
  ear.fftSize = 512
  const { hertz, decibels } = loudest()
  if (decibels > -35 && hertz > 1247 && hertz < 1525) moments.push(ear.context.currentTime)
}, 5)
"""


def open_page(tab, first=""):
    size = {"width": 1280, "height": 800, "deviceScaleFactor": 1, "mobile": False}
    tab.call("Emulation.setDeviceMetricsOverride", **size)
    tab.open_site(first)
    tab.wait_for("the button", f"!!document.querySelector('{BUTTON}')")


def enter(tab, kind, **options):
    key = {"key": "Enter", "code": "Enter", "windowsVirtualKeyCode": 13, "text": "\r"}
    tab.call("Input.dispatchKeyEvent", type=kind, **key, **options)


def expect_puffs(tab, count, what):
    tab.wait_for(what, f"{PUFFS} >= {count}")
    time.sleep(1)
    if (puffs := tab.evaluate(PUFFS)) != count:
        sys.exit(f"after {what}, there were {puffs} puffs and not {count}")


def holding_gives_one_puff(tab):
    open_page(tab)
    tab.evaluate(f"document.querySelector('{BUTTON}').focus()")
    for repeat in range(30):
        enter(tab, "keyDown", autoRepeat=repeat > 0)
        time.sleep(0.1)
    enter(tab, "keyUp")
    expect_puffs(tab, 1, "holding Enter")

    mouse = {"button": "left", "clickCount": 1, **tab.place(BUTTON, 0.5, 0.5)}
    tab.call("Input.dispatchMouseEvent", type="mousePressed", **mouse)
    time.sleep(3)
    tab.call("Input.dispatchMouseEvent", type="mouseReleased", **mouse)
    expect_puffs(tab, 2, "holding the mouse")

    tab.call("Emulation.setTouchEmulationEnabled", enabled=True)
    for count, seconds in [(3, 0), (4, 3)]:
        tab.finger("touchStart", tab.place(BUTTON, 0.5, 0.5))
        time.sleep(seconds)
        tab.finger("touchEnd")
        expect_puffs(tab, count, f"a touch of {seconds} seconds")


def first_puff_is_heard_whole(tab):
    # A busy machine can break a note, so this tries several fresh pages if it has to.
    lengths = []
    open_page(tab, LATE_SYNTH + TIME_THE_NOTE)
    for _ in range(10):
        tab.click("Try the whistle")
        expect_puffs(tab, 1, "the first press")
        tab.wait_for("silence", "loudest()?.decibels < -120")
        lengths.append(tab.evaluate("moments.length && moments.at(-1) - moments[0]"))
        if 0.46 <= lengths[-1] <= 0.56:
            return print(f"ok: the first puff was heard for {lengths[-1]:.2f} seconds")
        tab.call("Page.navigate", url=tab.evaluate("location.href"))
        tab.wait_for("a fresh page", "!window.ear")

    sys.exit(f"the first puff was heard for these seconds, and never for a half: {lengths}")


def puff_is_traced_without_sound(tab, breakage):
    open_page(tab, breakage)
    tab.click("Try the whistle")
    expect_puffs(tab, 1, f"a press after {breakage}")


if __name__ == "__main__":
    chromium.run(
        holding_gives_one_puff,
        first_puff_is_heard_whole,
        partial(puff_is_traced_without_sound, breakage=NO_SYNTH),
        partial(puff_is_traced_without_sound, breakage=chromium.BREAKAGES[0]),
    )
