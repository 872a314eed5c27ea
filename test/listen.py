#!/usr/bin/env python3
"""Opens the built site in Chromium, and listens to what really reaches its loudspeaker.

The page tests use a fake speaker, so this is the only check of the audio thread and its wiring.
"""
import sys

import chromium

# Notes what's heard once a state has been shown for long enough that any note before it has left
# the slow analyser. It goes by the audio's own clock, in case the machine is busy. No whistle sings
# below 500 Hz, which is where the water gulps.
WATCH = """
window.watch = selector => {
  const heard = window.heard = []
  let lastUnseen = ear.context.currentTime
  setInterval(() => {
    const now = ear.context.currentTime
    if (!document.querySelector(selector)) lastUnseen = now
    if (now - lastUnseen > 0.9) heard.push(loudest(slowEar, 500).decibels)
  }, 50)
}
"""


def listen(tab):
    tab.open_site(WATCH)
    tab.click("Rock it for me")

    # The opening jar has a 3 ml cavity, which sings between 1,100 and 1,610 Hz.
    tab.wait_for("a note", "(s => s?.decibels > -35 && s.hertz > 1100 && s.hertz < 1610)(loudest())")
    expect_no_note(tab, "Bubbles", shown_as=".whistles.flooded")
    expect_no_note(tab, "Drawn breath", shown_as=".airways.inward")
    tab.click("Mute")
    tab.wait_for("silence", "loudest().decibels < -120")


def expect_no_note(tab, call, shown_as):
    tab.click(call)
    tab.evaluate(f"watch('{shown_as}')")
    tab.wait_for(f"the sound of {call}", "heard.filter(decibels => decibels > -70).length >= 20")
    loudest = tab.evaluate("Math.max(...heard)")

    # Bubbles reach about -45 dB, and a note at half its loudness reaches -32.
    if loudest > -39:
        sys.exit(f"{call} held a note, at {loudest:.0f} dB")
    print(f"ok: no note in {call}, whose loudest pitch was at {loudest:.0f} dB")


if __name__ == "__main__":
    chromium.run(listen)
