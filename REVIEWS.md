# Reviews

## 2027-01-09, at 7363281

I drove the built page in Chromium by mouse, keys and emulated touch, at eight screen sizes, and
listened to its loudspeaker. I tried puffs that were repeated, held, muted, cut off and slowed by a
busy processor, two fingers at once, arrows after a control lost the focus, stalled pours, Back and
reload. In 8,385 frames of random presses, the figures always added up and no flooded whistle sang.

In simulation, 90,000 searches with sliders dragged a notch at a time, some on shaken jars, were all
found by "Rock it for me" within the limits. I also simulated rocking by hand as the potter says, on
10,934 jars in the zones of five calls, and in 5,000 random searches for the duet.

### One bug

**The advice for "Bubbles" goes round in a circle on a 9 mm tube.**

- **Input.** On a fresh page, set Tube to 9, and press "Help me find it" for "Bubbles". Set Water to
  1,150, in the middle of its mark. The step is now "Rock it! Tip it to the spout until the water
  stops, then hold it toward the bird." Hold ← and wait for the water to stop. Go on doing what
  each step says.
- **The right answer.** The call is found, with one pouring back at most. README.md says "Whoever
  follows the advice finds the call". It times only "Rock it for me", and says that rocking by hand
  "usually works", but one step shouldn't undo the one before it for ever.
- **What it did.** The tip spills from the spout. After 20 seconds, with 101 ml spilled and the
  water still running, the step becomes "Stand the jar level, and press “Pour the spill back”". That
  brings back the first step, which spills it again. I went round four times, and never got as far
  as tipping toward the bird. In simulation it's the same at 1,100 and 1,200 ml, with every cavity,
  and on none of the other jars. "Rock it for me" gets out of it, and so does tipping back early.

### For the owner to decide

- **On a phone, a swipe to scroll that starts on a slider also moves that slider.** At 390 by 844,
  play "Bubbles" and swipe up from the cavity's track. The cavity went from 6 to 12 ml, so the jar
  became the visitor's own, and the score rose to "2 of 6 found". That's how Chromium's sliders
  work, but they fill much of the part of the screen that can be scrolled.
- **On a phone, the reason for a stalled pour is off the screen.** At 390 by 844, tip the jar fully
  to the spout and set Water to 1,200. The pour stops at 771 ml, and the message is 120 px below the
  screen's edge. The potter's box, which is in view, says to try a steeper tip or a wider tube.
- **A first puff is never heard if the sound takes too long to load.** README.md says that it goes
  ahead after a second. With the synthesizer 1.7 seconds late it was traced in silence, with no word
  why. At 0.8 seconds late it sounded until 1.3 seconds after the press, where case 1 wants silence.
- **At 1280 by 800, a touch screen scrolls by 17 px,** and did by 10 before the puff's button. Only
  the bottom margin is out of view. With a mouse it fits.
- **A second finger can't call off a puff.** While one finger holds the jar, another that's put on
  the button and lifted 300 px away still blows one. That finger can't press Mute or "Start again".

## 2027-01-09, a second look, at 1c198b9

I looked where the review above didn't: at whether a call is named rightly, at short screens, and at
a page that's left running. In Chromium I tried the keyboard alone, double taps, both ends of eight
marks on five screen sizes, high contrast, sample rates from 8 to 192 kHz, and sound that's
suspended for a minute. "Bubbles" played for 15 real minutes, and for nearly six hours on a hurried
clock, with no error and about 4 MB of memory throughout. No real phone or screen reader was tried.

In simulation, every jar in every zone made its call within 30 seconds of "Rock it for me", from
level and from either full tilt, unless that tilt had spilled too much: 1,387,610 tries. Every
setting of Water and Tube, held at each of eight tilts, was silent after two minutes.

### Two bugs

**1. One smooth note is scored as "Run of chirps".**

- **Input.** On a fresh page, set Tube to 9. Hold ← for ten seconds, and then hold → for four. It
  was the same with seven holds of ←, from 4 to 30 seconds. Or set Water to 680, Tube to 10 and the
  cavity to 4, wait 15 seconds, and press "Rock it for me".
- **The right answer.** "Run of chirps" isn't found, since the jar sings one note. SPEC.md sets "one
  long sigh" against "a run of birdlike calls", README.md says that it takes a wide tube to break
  the note into chirps, and the page says "Big gulps cut off a tiny whistle". These tubes never gulp.
- **What it did.** The loudspeaker gave one steady note of 2.4 seconds, and then a hiss. The trace
  drew one unbroken line and named it "Run of chirps", which was marked found and scored. In a search
  for it, the potter went from "Make the tube wider" to "Well done!" with the tube untouched. On the
  second jar, a single note scored both "Long sigh" and "Run of chirps". In simulation, with a full
  tilt or "Rock it for me", 403 settings of Water, Tube and the cavity score it for a note of half a
  second or more whose other "chirps" all begin within a twentieth of a second of its end. All but
  25 of them have a tube of 8 to 10 mm, which is where a visitor looks for the sigh.

**2. On a shorter phone screen, a search leaves the slider that it asks for out of sight.** This one
is small, since the visitor can scroll to it.

- **Input.** On a touch screen of 390 by 664, which is about what a browser's bars leave of a 390 by
  844 phone, tap "Help me find it" for "Duet" on a fresh page.
- **The right answer.** The marked slider shows. README.md says that on a phone, "starting a search
  scrolls them all into view below the jar", and names no size. The tickets name only 390 by 844,
  where it's right.
- **What it did.** The step says to set Second whistle, but that slider, its name and its mark are
  all below the screen's edge, from 665 to 710 px. The three sliders in view have no mark. The mark
  is out of sight at 375 by 667 and 360 by 640 too, and on a phone held sideways, at 844 by 390.

### For the owner to decide

- **On a phone, a double tap on "Help me find it" reshapes the jar.** At 390 by 844, scrolled to the
  bottom, the first tap brings the sliders under the finger, and the second moves one. For "Long
  sigh", Water went from 450 to 1,120 ml. Four of the six buttons did that to some slider. With a
  mouse, a double click starts the search and gives it up.
- **A screen reader is told "Found" again for as long as the jar rocks.** In 30 seconds of "Rock it
  for me" on the opening jar, the status changed nine times, between "Found: Run of chirps" and
  "Found: Drawn breath". It goes on saying "Found" for those calls on a borrowed jar.
- **In a light high-contrast theme,** the names of the jar's parts are cream on near white, and the
  bar that shares out the water is gone. The figures and the controls can still be read.
