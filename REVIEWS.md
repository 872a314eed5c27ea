# Reviews

## 2027-01-09, at 7363281

I drove the built page in Chromium by mouse, keys and emulated touch, at eight screen sizes, and
listened to its loudspeaker. I tried puffs that were repeated, held, muted, cut off and slowed by a
busy processor, two fingers at once, arrows after a control lost the focus, stalled pours, Back and
reload. In 8,385 frames of random presses, the figures always added up and no flooded whistle sang.

In simulation, 90,000 searches with sliders dragged a notch at a time, some on shaken jars, were all
found by "Rock it for me" within the limits. I also simulated rocking by hand as the potter says, on
10,934 jars in the zones of five calls, and in 5,000 random searches for the duet.

### One bug

**The advice for "Bubbles" goes round in a circle on a 9 mm tube.**

- **Input.** On a fresh page, set Tube to 9, and press "Help me find it" for "Bubbles". Set Water to
  1,150, in the middle of its mark. The step is now "Rock it! Tip it to the spout until the water
  stops, then hold it toward the bird." Hold ← and wait for the water to stop. Go on doing what
  each step says.
- **The right answer.** The call is found, with one pouring back at most. README.md says "Whoever
  follows the advice finds the call". It times only "Rock it for me", and says that rocking by hand
  "usually works", but one step shouldn't undo the one before it for ever.
- **What it did.** The tip spills from the spout. After 20 seconds, with 101 ml spilled and the
  water still running, the step becomes "Stand the jar level, and press “Pour the spill back”". That
  brings back the first step, which spills it again. I went round four times, and never got as far
  as tipping toward the bird. In simulation it's the same at 1,100 and 1,200 ml, with every cavity,
  and on none of the other jars. "Rock it for me" gets out of it, and so does tipping back early.

### For the owner to decide

- **On a phone, a swipe to scroll that starts on a slider also moves that slider.** At 390 by 844,
  play "Bubbles" and swipe up from the cavity's track. The cavity went from 6 to 12 ml, so the jar
  became the visitor's own, and the score rose to "2 of 6 found". That's how Chromium's sliders
  work, but they fill much of the part of the screen that can be scrolled.
- **On a phone, the reason for a stalled pour is off the screen.** At 390 by 844, tip the jar fully
  to the spout and set Water to 1,200. The pour stops at 771 ml, and the message is 120 px below the
  screen's edge. The potter's box, which is in view, says to try a steeper tip or a wider tube.
- **A first puff is never heard if the sound takes too long to load.** README.md says that it goes
  ahead after a second. With the synthesizer 1.7 seconds late it was traced in silence, with no word
  why. At 0.8 seconds late it sounded until 1.3 seconds after the press, where case 1 wants silence.
- **At 1280 by 800, a touch screen scrolls by 17 px,** and did by 10 before the puff's button. Only
  the bottom margin is out of view. With a mouse it fits.
- **A second finger can't call off a puff.** While one finger holds the jar, another that's put on
  the button and lifted 300 px away still blows one. That finger can't press Mute or "Start again".
