#!/usr/bin/env python3
"""Opens the built site in Chromium, and listens to what really reaches its loudspeaker.

The page tests use a fake speaker, so this is the only check of the audio thread and its wiring.

A note that shouldn't be there can be short or faint, and no one measure tells both from bubbles. So
there are two recorders, and a flood is checked with each:

- PEAKS finds a loud note, even a short one. Over a third of a second, no bubble is as loud.
- SPECTRA finds a long note, even the faintest. No bubble keeps to one pitch for 0.6 seconds.
"""
import statistics
import sys

import chromium

# Keeps the level of the loudest pitch, once the page has shown `selector` for long enough that any
# note before it has left the slow analyser. It goes by the audio's own clock, in case the machine
# is busy. No whistle sings below 500 Hz, which is where the water gulps.
PEAKS = """
window.recordPeaks = selector => {
  const peaks = window.peaks = []
  let lastUnseen = ear.context.currentTime
  setInterval(() => {
    const now = ear.context.currentTime
    if (!document.querySelector(selector)) lastUnseen = now
    if (now - lastUnseen > 0.9) peaks.push(loudest(slowEar, 500).decibels)
  }, 50)
}
"""

# Keeps a spectrum of the last 90 ms or so, in decibels from 500 to 3,000 Hz, for each twentieth of
# a second of the audio's clock in which the page has shown `selector` for at least 0.4 seconds.
SPECTRA = """
window.recordSpectra = selector => {
  const { context } = ear, spectra = window.spectra = []
  ear.fftSize = 4096
  const step = context.sampleRate / ear.fftSize
  const lowest = Math.ceil(500 / step), highest = Math.floor(3000 / step)
  window.pitches = Array.from({ length: highest - lowest }, (_, i) => (lowest + i) * step)
  let lastUnseen = context.currentTime, lastKept = 0
  setInterval(() => {
    const now = context.currentTime
    if (!document.querySelector(selector)) lastUnseen = now
    if (now - lastUnseen < 0.4 || now - lastKept < 0.05) return
    lastKept = now
    const levels = new Float32Array(ear.frequencyBinCount)
    ear.getFloatFrequencyData(levels)
    spectra.push([...levels.slice(lowest, highest)].map(level => Math.round(Math.max(level, -200))))
  }, 10)
}
"""

# The faintest note that a whistle sings is the second's highest, which is at -49 dB in a spectrum.
HELD_NOTE = -53

# Among the peaks, bubbles reach about -45 dB, and a note at half its loudness reaches -32.
LOUD_NOTE = -39


def loud_notes_come_only_from_a_clear_whistle(tab):
    tab.open_site(PEAKS)
    tab.click("Rock it for me")

    # The opening jar has a 3 ml cavity, which sings between 1,100 and 1,610 Hz.
    tab.wait_for("a note", "(s => s?.decibels > -35 && s.hertz > 1100 && s.hertz < 1610)(loudest())")
    expect_no_loud_note(tab, "Bubbles", shown_as=".whistles.flooded")
    expect_no_loud_note(tab, "Drawn breath", shown_as=".airways.inward")
    tab.click("Mute")
    tab.wait_for("silence", "loudest().decibels < -120")


def expect_no_loud_note(tab, call, shown_as):
    tab.click(call)
    tab.evaluate(f"recordPeaks('{shown_as}')")
    tab.wait_for(f"the sound of {call}", "peaks.filter(decibels => decibels > -70).length >= 20")
    loudest = tab.evaluate("Math.max(...peaks)")
    if loudest > LOUD_NOTE:
        sys.exit(f"{call} had a loud note, at {loudest:.0f} dB")
    print(f"ok: no loud note in {call}, whose loudest pitch was at {loudest:.0f} dB")


def record_spectra(tab, shown_as):
    tab.wait_for("the loudspeaker", "window.ear?.context.state == 'running'")
    tab.evaluate(f"recordSpectra('{shown_as}')")


def next_spectra(tab, count):
    tab.wait_for(f"{count} spectra", f"spectra.length >= {count}")
    return tab.evaluate("spectra.splice(0)")


def expect_no_held_note(spectra, what):
    """A note keeps one pitch loud in every spectrum, where a bubble or a hiss comes and goes."""
    held = max(
        min(levels) for start in range(len(spectra) - 11) for levels in zip(*spectra[start:][:12])
    )

    if held > HELD_NOTE:
        sys.exit(f"{what} held a note, at {held} dB")
    print(f"ok: no held note in {what}, whose loudest held pitch was at {held} dB")


def slow_air_only_hisses(tab):
    tab.open_site(SPECTRA)
    tab.slide("Tube", 7)
    tab.click("Mute")
    tab.click("Unmute")
    record_spectra(tab, shown_as="body")
    tab.slide("Tilt", 35)
    spectra = next_spectra(tab, 200)
    expect_no_held_note(spectra, "slow air")

    # A hiss is wide, so it lifts most pitches at once, which the water's gurgle doesn't.
    if sum(statistics.median(spectrum) > -85 for spectrum in spectra) < 50:
        sys.exit("slow air didn't hiss")


def a_flood_bubbles_and_holds_no_faint_note(tab):
    tab.open_site(SPECTRA)
    tab.click("Bubbles")
    record_spectra(tab, shown_as=".whistles.flooded")
    spectra = next_spectra(tab, 30) + next_spectra(tab, 30)
    expect_no_held_note(spectra, "a flooded whistle")
    if sum(max(spectrum) > -52 for spectrum in spectra) < 10:
        sys.exit("a flooded whistle didn't bubble")


def is_duet(pitches, spectrum):
    """Whether there are just two notes, and they're the right distance apart."""
    peaks = [
        pitches[i]
        for i in range(1, len(spectrum) - 1)
        if spectrum[i] > -45 and spectrum[i - 1] < spectrum[i] >= spectrum[i + 1]
    ]

    return len(peaks) == 2 and 1.15 <= peaks[1] / peaks[0] <= 1.35


def duet_has_two_notes(tab):
    tab.open_site(SPECTRA)
    tab.click("Duet")
    record_spectra(tab, shown_as="body")
    pitches, in_a_row = tab.evaluate("pitches"), 0

    # A busy machine can break a note, so this listens to several rocks if it has to.
    for _ in range(20):
        for spectrum in next_spectra(tab, 30):
            in_a_row = in_a_row + 1 if is_duet(pitches, spectrum) else 0
            if in_a_row > 20:
                return print("ok: two notes for a second")

    sys.exit("Duet never held two notes for a second")


if __name__ == "__main__":
    chromium.run(
        loud_notes_come_only_from_a_clear_whistle,
        slow_air_only_hisses,
        a_flood_bubbles_and_holds_no_faint_note,
        duet_has_two_notes,
    )
