#!/usr/bin/env python3
"""Opens the built site in Chromium, and notes each change that a screen reader would be told of.

A page test can't see text that's replaced by the same text, which would be read out again.
"""
import sys

import chromium

WATCH = """
const region = document.querySelector('.sum + [aria-live]')
window.told = []
new MutationObserver(() => told.push(region.innerText))
  .observe(region, { childList: true, characterData: true, subtree: true })
"""


def full_spout_is_told_once(tab):
    tab.open_site()
    tab.slide("Tube", 10)
    tab.evaluate(WATCH)
    tab.slide("Water", 1200)
    tab.wait_for("the last drop", "document.querySelector('.total').innerText.includes('1,200')")
    tab.wait_for("the message to go", "told.at(-1) === ''")
    told = tab.evaluate("told")
    if told != ["The spout is full. Tip the jar toward the bird to make room.", ""]:
        sys.exit(f"a screen reader was told {told}")


if __name__ == "__main__":
    chromium.run(full_spout_is_told_once)
