# The Jar That Whistles

A museum exhibit in a web page. You rock a two-chambered clay jar, seen in cutaway, and its water
pushes air through the whistles in a bird's head. The jar is invented, on the principle of the
whistling vessels of the ancient Andes. Every sound is synthesized as the water moves.

- **Rock it** by dragging, by holding ← or →, or with the Tilt slider. Or press "Rock it for me".
- **Shape it** by changing the water, the tube and the whistles. A narrow tube makes one long sigh.
  A wide one lets air gulp back past the water, which breaks the note into a warble or chirps.
- **Find its six calls.** The page ticks off each one that it hears, and can play them for you.
- **Switch off Cutaway** to see the painted outside.

It's written in Stet, whose pages are experimental, and has been tried only in Chromium. Its sound
needs https or localhost.

    stet run --watch        # serves it at http://127.0.0.1:8080
    stet prove              # proves the claims
    stet test --scripts     # runs the tests, some of them in Chromium
    stet release            # writes the site to site/dist

## The rules that it keeps

**The water always totals the whole millilitres poured in.** These are proved:

- The two chambers, the tube and the spill add up to exactly what has been poured in, and none of
  them is ever negative.
- Neither chamber holds more than fits, even while it spills. That's 716.702 ml for the spout's, and
  699.737 ml for the bird's.
- Rocking never changes what has been poured in, and never moves spilled water back into the jar.
- The four rounded figures add up to that total too, and each is within a millilitre of the truth.

Turning the Water slider down takes whole millilitres back out, from the spill first, so "poured in"
is a net figure. Playing one of the six calls starts again with fresh water and an empty basin.

**A whistle sounds only while air is driven out through it fast enough, and a flooded whistle only
bubbles.** These are proved, for both whistles:

- An unplugged whistle has a note exactly when it isn't flooded and air is leaving at its threshold
  or faster. That threshold is between 20 and 80 ml a second for every cavity.
- Air counts as leaving only if the bird's air was squeezed, and lost at least that much in that step.
  What escapes along the tube doesn't count. Pouring and reshaping add no air, and fresh water starts
  with none squeezed.
- A flooded whistle's voice is bubbling, or else silence.
- It's flooded exactly when the bird's water fills the room below it, to the microlitre, allowing for
  the tilt and the slosh. A full bird's whistle is always flooded.
- Each frame hands the speaker those same voices, one cue for each step of the jar and in order, or
  else silence. No other handler or task can hand it anything.
- The synthesizer takes its cues in order, and sings one note for each voice that's whistling and
  none for any other. A note that isn't sung only fades.

**The rest is only tested.** That includes how fast the water runs, when it spills, and how much
room there is below the whistle, which is compared with a separate formula. It also includes turning a voice into
samples, where a note fades within a thirtieth of a second of its end. If the page stalls, the last
sound is held for a tenth of a second. The naming of calls, the controls and what the page draws are
tested too, and test/listen.py checks that a note reaches a real browser's audio output. The sound
has been measured, but nobody has yet judged it by ear.

The physics is a sketch. It has gravity, inertia, springy air and a Helmholtz resonator, but the
gulps and the thresholds are tuned by hand, and aren't measured from a real jar.

## The code

All of it is in site/src.

| For | Files |
|-|-|
| The rules | water, air and whistle, which jar puts together |
| The physics | shape, tube, gulp and sway |
| Holding the jar, and hearing it | hand, listener, recipes and paper |
| Sound | noises, synth and speaker |
| The page's state and its loop | exhibit |
| The picture | stage, clay, cutaway, paintwork, labels, currents, specks and spray |
| The controls and instruments | app, rocker, workshop, guide, ledger, gauge and sonogram |

The page uses Stet's look and icons. It leaves out widgets/shortcuts, which runs a command for each
press, because the arrow keys here act for as long as they're held.
