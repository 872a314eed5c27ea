#!/usr/bin/env python3
"""Presses "Try the whistle" in Chromium, with its real clock, keys, mouse and touches."""
import sys
import time

import chromium

BUTTON = "section:has(.slider) button"

# The trace has 40 bars for each puff, however slowly the machine draws them.
PUFFS = """[...document.querySelectorAll('#roll .first')]
  .map(path => path.getAttribute('d').split('M').length - 1)
  .reduce((sum, bars) => sum + bars, 0) / 40"""


def open_page(tab, first=""):
    size = {"width": 1280, "height": 800, "deviceScaleFactor": 1, "mobile": False}
    tab.call("Emulation.setDeviceMetricsOverride", **size)
    tab.open_site(first)
    tab.wait_for("the button", f"!!document.querySelector('{BUTTON}')")


def enter(tab, kind, **options):
    key = {"key": "Enter", "code": "Enter", "windowsVirtualKeyCode": 13, "text": "\r"}
    tab.call("Input.dispatchKeyEvent", type=kind, **key, **options)


def expect_puffs(tab, count, what):
    tab.wait_for(what, f"{PUFFS} >= {count}")
    time.sleep(1)
    if (puffs := tab.evaluate(PUFFS)) != count:
        sys.exit(f"after {what}, there were {puffs} puffs and not {count}")


def holding_gives_one_puff(tab):
    open_page(tab)
    tab.evaluate(f"document.querySelector('{BUTTON}').focus()")
    for repeat in range(30):
        enter(tab, "keyDown", autoRepeat=repeat > 0)
        time.sleep(0.1)
    enter(tab, "keyUp")
    expect_puffs(tab, 1, "holding Enter")

    mouse = {"button": "left", "clickCount": 1, **tab.place(BUTTON, 0.5, 0.5)}
    tab.call("Input.dispatchMouseEvent", type="mousePressed", **mouse)
    time.sleep(3)
    tab.call("Input.dispatchMouseEvent", type="mouseReleased", **mouse)
    expect_puffs(tab, 2, "holding the mouse")

    tab.call("Emulation.setTouchEmulationEnabled", enabled=True)
    for count, seconds in [(3, 0), (4, 3)]:
        tab.finger("touchStart", tab.place(BUTTON, 0.5, 0.5))
        time.sleep(seconds)
        tab.finger("touchEnd")
        expect_puffs(tab, count, f"a touch of {seconds} seconds")


if __name__ == "__main__":
    chromium.run(holding_gives_one_puff)
