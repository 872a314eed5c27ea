#!/usr/bin/env python3
"""Opens the built site in Chromium, and has the browser let it down in ways that a page test can't."""
from functools import partial

import chromium
from chromium import BREAKAGES, NOTICE, REFUSABLE, SOUND, TILT


def interrupt_sound(tab):
    tab.open_site(REFUSABLE)
    tab.click("Long sigh")
    tab.wait_for("a sound", SOUND)
    tab.evaluate("isRefusing = true; ear.context.suspend()")
    tab.wait_for("the sound to be suspended", "ear.context.state == 'suspended'")
    tab.click("Duet")
    tab.wait_for("the notice that there's no sound", NOTICE)
    tab.evaluate("isRefusing = false")


def expect_sound_that_can_be_muted(tab):
    tab.wait_for("the sound to come back", f"ear.context.state == 'running' && {SOUND}")
    tab.wait_for("the notice to go", f"!{NOTICE}")
    tab.click("Mute")
    tab.wait_for("silence", "loudest().decibels < -120")


def sound_returns_at_a_click(tab):
    interrupt_sound(tab)
    tab.click("Warble")
    expect_sound_that_can_be_muted(tab)


def sound_returns_by_itself(tab):
    interrupt_sound(tab)
    tab.evaluate("ear.context.resume()")
    expect_sound_that_can_be_muted(tab)


def jar_works_without_sound(tab, breakage):
    tab.open_site(breakage)
    tab.click("Long sigh")
    tab.wait_for(f"the notice, after {breakage}", NOTICE)
    tab.click("Warble")
    tab.wait_for("a call", "document.body.textContent.includes('Heard: Warble')")
    tab.wait_for("the notice to have stayed", NOTICE)
    tab.wait_for("no other complaint", "!document.body.innerText.includes('went wrong')")


def menu_swallows_a_release(tab):
    tab.open_site()
    tab.wait_for("the jar", "!!document.querySelector('.stage')")
    tab.mouse("mousePressed", 0.75, 0.4, "left", 1)
    tab.mouse("mouseMoved", 0.75, 0.6, "left", 1)
    tab.wait_for("the jar to tilt", f"{TILT} > 15")

    # The buttons are let go over the browser's menu, so the page next sees a mouse with none down.
    tab.mouse("mousePressed", 0.75, 0.6, "right", 3)
    tab.mouse("mouseMoved", 0.75, 0.7)
    tab.wait_for("the jar to swing back", f"Math.abs({TILT}) < 0.5")


if __name__ == "__main__":
    chromium.run(
        sound_returns_at_a_click,
        sound_returns_by_itself,
        *(partial(jar_works_without_sound, breakage=breakage) for breakage in BREAKAGES),
        menu_swallows_a_release,
    )
