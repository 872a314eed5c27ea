#!/usr/bin/env python3
"""Touches the sliders and the jar of a page that scrolls, in ways that a page test can't.

A page test's finger has no width, and never leaves the page coasting. range.tests and usher.tests
have the other touches.
"""
import sys
import time

import chromium

WATER = "[aria-label=Water]"


def swipe_up_the_margin(tab, seconds):
    """Returns where the finger ends, still down. The browser takes its speed from the times."""
    start = time.time()
    for step in range(8):
        place = {"x": 8, "y": 800 - 12 * step, "id": 0}
        kind = "touchMove" if step else "touchStart"
        touch = {"type": kind, "touchPoints": [place], "timestamp": start + seconds * step / 8}
        tab.call("Input.dispatchTouchEvent", **touch)
    return place, start + seconds


def open_with_tall_slider(tab):
    """The slider is made tall enough to hit while the page is moving, and the page long."""
    tab.open_on_phone()
    tab.evaluate(f"document.querySelector('{WATER}').style.height = '9000px'")
    time.sleep(0.3)


def expect_water(tab, reading, when):
    time.sleep(0.3)
    if (shown := tab.evaluate("document.querySelector('.reading').innerText")) != reading:
        sys.exit(f"{when}, Water reads {shown}")
    print(f"ok: {when}, Water reads {shown}")


def a_touch_that_stops_a_scroll_is_no_tap(tab):
    open_with_tall_slider(tab)
    _, end = swipe_up_the_margin(tab, 0.02)
    tab.call("Input.dispatchTouchEvent", type="touchEnd", touchPoints=[], timestamp=end)
    tab.wait_for("the page to coast", "scrollY > 150")
    for reading, when in [("450 ml", "once it's stopped"), ("1,200 ml", "after a second tap")]:
        tab.finger("touchStart", {"x": 372, "y": 780})
        tab.finger("touchEnd")
        expect_water(tab, reading, when)


def a_finger_that_joins_a_scroll_moves_nothing(tab):
    open_with_tall_slider(tab)
    first, _ = swipe_up_the_margin(tab, 0.02)
    tab.wait_for("the page to scroll", "scrollY > 0")
    tab.finger("touchStart", first, {"x": 372, "y": 780, "id": 1})
    tab.finger("touchMove", first, {"x": 300, "y": 780, "id": 1})
    tab.finger("touchEnd")
    expect_water(tab, "450 ml", "after a second finger joined a scroll")


def a_tap_just_beside_a_slider_sets_it(tab):
    tab.open_on_phone()
    time.sleep(0.3)
    tab.finger("touchStart", {**tab.place(WATER, 0.995, 1.1), "radiusX": 14, "radiusY": 14})
    tab.finger("touchEnd")
    expect_water(tab, "1,200 ml", "after a tap just below its track")


def a_step_shows_while_the_jar_is_held(tab):
    tab.open_on_phone(screen=(360, 640))
    tab.evaluate("document.querySelector('[aria-label$=Duet]').click()")
    tab.wait_for("the search to scroll", "scrollY > 0")
    jar = tab.place(".stage", 0.5, 0.5)
    tab.swipe_jar_toward_bird()
    tab.slide("Second whistle", 3)
    top = "document.querySelector('.primary').getBoundingClientRect().top"
    foot = "document.querySelector('.case').getBoundingClientRect().bottom"
    tab.wait_for("the button to come out from under the jar", f"{top} > {foot}")
    if tab.place(".stage", 0.5, 0.5) != jar:
        sys.exit("the jar moved under a finger")


if __name__ == "__main__":
    chromium.run(
        a_touch_that_stops_a_scroll_is_no_tap,
        a_finger_that_joins_a_scroll_moves_nothing,
        a_tap_just_beside_a_slider_sets_it,
        a_step_shows_while_the_jar_is_held,
    )
