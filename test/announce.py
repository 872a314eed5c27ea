#!/usr/bin/env python3
"""Opens the built site in Chromium, and notes each change that a screen reader would be told of.

A page test can't see text that's replaced by the same text, which would be read out again.
"""
import sys

import chromium

WATCH = """
const region = document.querySelector('%s')
window.told = []
new MutationObserver(() => told.push(region.innerText))
  .observe(region, { childList: true, characterData: true, subtree: true })
"""


def full_spout_is_told_once(tab):
    tab.open_site()
    tab.slide("Tube", 10)
    tab.evaluate(WATCH % ".sum + [aria-live]")
    tab.slide("Water", 1200)
    tab.wait_for("the last drop", "document.querySelector('.total').innerText.includes('1,200')")
    tab.wait_for("the message to go", "told.at(-1) === ''")
    told = tab.evaluate("told")
    if told != ["The spout is full. Tip the jar toward the bird to make room.", ""]:
        sys.exit(f"a screen reader was told {told}")


def each_step_is_told_once(tab):
    tab.open_site()
    tab.slide("Tube", 8)
    tab.evaluate(WATCH % ".potter [aria-live]")
    tab.evaluate("document.querySelector('[aria-label=\"Help me find it: Bubbles\"]').click()")

    # The water sloshes all the while, and each slider is dragged through every notch on its way.
    tab.click("Rock it for me")
    for fill in range(460, 1210, 10):
        tab.slide("Water", fill)
        if "Water" not in tab.evaluate("told.at(-1)"):
            break
    for bore in range(9, 20):
        tab.slide("Tube", bore)
    tab.wait_for("the congratulations", "told.at(-1).includes('Well done')")

    told = [words.splitlines()[-1] for words in tab.evaluate("told")]
    endings = [
        "Set Water between 750 and 1,200 ml.",
        "Set Tube between 14 and 20 mm.",
        "Or press “Rock it for me”.",
        "You found “Bubbles” on your own jar.",
    ]
    if len(told) != len(endings) or not all(map(str.endswith, told, endings)):
        sys.exit(f"a screen reader was told {told}")


def a_found_call_is_told_once(tab):
    tab.open_site()
    tab.slide("Tilt", 0)
    tab.evaluate(WATCH % "[role=status]")
    tab.click("Rock it for me")
    tab.wait_for("a second call", "told.includes('Found: Drawn breath')")
    told = tab.evaluate("told")
    if told[:2] != ["Found: Run of chirps", "Found: Drawn breath"]:
        sys.exit(f"a screen reader was told {told}")


if __name__ == "__main__":
    chromium.run(full_spout_is_told_once, each_step_is_told_once, a_found_call_is_told_once)
