#!/usr/bin/env python3
"""Opens the built site on a touch screen, where the browser withholds sound until a finger lifts."""
import sys
import time

import chromium
from chromium import SOUND, TILT

WORDS = "document.body.innerText.includes('Tap for sound')"


def open_on_phone(tab, first=""):
    screen = {"width": 390, "height": 844, "deviceScaleFactor": 1, "mobile": True}
    tab.call("Emulation.setDeviceMetricsOverride", **screen)
    tab.call("Emulation.setTouchEmulationEnabled", enabled=True)
    tab.open_site(first)
    tab.wait_for("the jar", "!!document.querySelector('.stage')")


def drag_toward_bird(tab):
    tab.finger("touchStart", tab.place(".stage", 0.75, 0.25))
    tab.finger("touchMove", tab.place(".stage", 0.8, 0.65))
    tab.wait_for("the jar to tilt", f"{TILT} > 25")


def first_drag_by_finger(tab):
    open_on_phone(tab)
    tab.wait_for("the words", WORDS)
    drag_toward_bird(tab)
    time.sleep(1)
    if tab.evaluate(SOUND) or not tab.evaluate(WORDS):
        sys.exit("a first drag should be silent, with the words still showing")

    tab.finger("touchEnd")
    tab.wait_for("the words to go", f"!{WORDS}")
    tab.wait_for("the jar to settle", f"Math.abs({TILT}) < 0.5 && loudest().decibels < -70")
    drag_toward_bird(tab)
    tab.wait_for("the next drag to be heard", SOUND)


def first_drag_by_mouse(tab):
    tab.open_site()
    tab.wait_for("the jar, with no words", f"!!document.querySelector('.stage') && !{WORDS}")
    tab.mouse("mousePressed", 0.75, 0.25, "left", 1)
    tab.mouse("mouseMoved", 0.8, 0.65, "left", 1)
    tab.wait_for("the first drag to be heard", SOUND)


if __name__ == "__main__":
    chromium.run(first_drag_by_finger, first_drag_by_mouse)
