# The Jar That Whistles

This is a museum exhibit in a web page. It shows how the whistling vessels of the ancient Andes
work, on an invented jar that's cut open. A visitor rocks the jar, and its water pushes air through
the whistles in a bird's head. By changing the water, the tube and the whistles, they can find six
different calls. The page synthesizes every sound as the water moves.

## Running it

You need Stet and node. Run this in the project's folder:

    stet run

1. Open http://127.0.0.1:8080. Sound needs either an address like that one, or https.
2. Press "Rock it for me". The jar tips toward the bird, and you hear a run of high chirps. Within
   two seconds, "Run of chirps" is marked as found.
3. Wait while the jar tips back and sucks in air with a gurgle. Five seconds after your press,
   "Drawn breath" is found too, and the score reads "2 of 6 found".
4. Press "Help me find it" beside "Duet". The potter tells you to open up the second whistle, so set
   that slider to 3 ml. As the jar rocks on, you hear two notes at once, and within ten seconds the
   potter says "Well done!".

You can also rock the jar by dragging it, by holding ← or →, or with the Tilt slider. "Try the
whistle" blows a puff through it, and switching off Cutaway shows its painted outside.

These commands are for working on it:

    stet run --watch        # serves it, and reloads it at each edit
    stet prove              # proves the claims
    stet test --scripts     # runs the tests, some of them in Chromium, in about ten minutes
    stet release            # writes the site to site/dist

After a change to the physics, the listener, the rocking hand or the words for rocking, check the
potter's advice with `stet build slow/survey.stet && tmp/survey`, which takes about six minutes.

## The rules

A rule that's *proved* holds for every input of the part that keeps it, such as the water or the
record of found calls. Unless it says otherwise, it's only tested that a control works the right
part, that nothing else resets that part, and that the page shows its answer. The jar moves in
ticks, 240 to the second.

### The water

These rules are proved.

- The two chambers, the tube and the spill always add up to the whole millilitres poured in, and
  none is negative. The four rounded figures add up too, and each is within a millilitre of the
  truth.
- The spout's chamber never holds more than 716.702 ml, or the bird's more than 699.737 ml.
- Neither rocking nor pouring the spill back changes what has been poured in, and rocking never
  moves spilled water back into the jar.
- While the spout has room, the spill goes back a millilitre a tick if the visitor has asked for it,
  or if a call is playing and the whistle isn't flooded. Otherwise it stays in the basin, until the
  Water slider takes it or the jar is filled afresh.
- Whenever the visitor is waiting for water and none goes in, the message that the spout is full is
  on. It comes on only for their own pour, when the spout is within 15 ml of its brim. It stays
  until that pour is finished or called off, and for at most half a second more.

These are only tested.

- Turning Water down takes whole millilitres back out, from the spill first.
- The spout runs over only when it's full, and the beak dribbles when the whistle is under water.
- The tube holds what fits, to within 0.01 ml, though it may take a second to drain when narrowed.
- The full spout's message says to tip the jar toward the bird. It shows under the water's figures,
  except on a phone, and a screen reader is told it once.

### The whistles and their sound

These rules are proved.

- An open whistle has a note exactly when it isn't flooded and air is leaving at its threshold or
  faster. That threshold is between 20 and 80 ml a second for every cavity.
- A whistle is flooded exactly when the bird's water fills the room below it, as a full bird's
  always does. It then bubbles or is silent.
- The jar's air counts as leaving only if it was squeezed, and the bird lost at least that much of
  it. What escapes along the tube doesn't count.
- Only water squeezes that air. Pouring and reshaping add none, the bird never draws in more than it
  has room for, and a freshly filled jar has none squeezed.
- Air starts a gulp along the tube only while water is running the other way.
- Each frame hands the speaker either silence or the sound of each of its ticks, unchanged and in
  order, and nothing else hands it any sound.
- The synthesizer queues the ticks that reach it in order, and keeps the latest fifth of a second.
  If it runs out, it holds the last sound for a tenth of a second. It sings one note for each
  whistle that has one, and no other.

These are only tested.

- The room below the whistle allows for the tilt and the slosh. It's within 2 microlitres of a
  separate formula.
- A narrow tube makes one long note. A wide one lets air gulp back, which breaks the note into a
  warble or chirps.
- The speaker gets silence just when the page is muted, and otherwise the ticks reach the
  synthesizer. test/listen.py listens at Chromium's loudspeaker, but would miss the odd lost frame,
  a lag, or a faint note that slides or lasts under two thirds of a second.
- A note has its pitch, and fades within a thirtieth of a second of its end. No breath, bubble or
  splash holds a tone. After a late frame, the sound catches up within a second.
- A browser allows sound on a touch screen only once a finger has lifted, so a first drag is silent.
  There the picture says "Tap for sound" whenever sound isn't running, and a tap anywhere will do.
  Those words don't show while the page is muted or says that it can't play sound.
- If the browser refuses sound, a notice takes the place of Mute until the sound comes back.

### Trying the whistle

These rules are proved.

- A puff begins within a second and blows for half a second. Asking for another meanwhile does
  nothing.
- During a puff, each open whistle that isn't flooded sings within a tenth of its cavity's pitch, on
  any jar, even a dry one.
- Neither the press nor the blowing changes the jar, its sliders, its pouring, its rocking, whose it
  is, the calls heard and found, or the search.
- The calls, the words about slow air and the hand that rocks for the visitor go by the jar's own
  air, and never by a puff's.

These are only tested.

- Calls, messages and the jar's turns come at just the same moments with a puff as without one.
- A press by mouse, finger or key gives one puff, however long it's held. That puff waits for sound
  that's still starting, as at a fresh page's first press, so that all of it is heard.
- A puff is 105 ml a second. The speaker, the trace, the gauge and the picture follow it in place of
  the jar's own air. Moving a cavity slider changes its note, and only "Start again" cuts it off.

### Hearing and finding the calls

Playing a call lends the visitor its jar, which is then *borrowed*. Any other jar is their *own*,
even one that's shaped just like a call's. These rules are proved.

- A call becomes found exactly when it's recognized on the visitor's own jar. Hearing more calls
  never takes it back, and the score counts it once.
- A play button notes its jar as borrowed. Of the other controls, only a shaping slider or "Help me
  find it" can take that jar over, and a call that was under way then has to begin again.
- A note counts as a chirp only once it has lasted a twentieth of a second, and a run is named just
  as its fourth chirp counts.

These are only tested.

- A call that's made on a borrowed jar is marked as heard. Calls count however the jar is rocked,
  with or without a search, and while the page is muted.
- A pause or a flood ends a run of chirps, and "Rock it for me" makes no run on a tube of 10 mm or
  less.
- A call starts with fresh water and an empty basin, and goes on being made for as long as it plays,
  which has been tried for ten minutes. It's playing, and its button says so, whenever the jar has
  its shape and is rocking itself, even if that jar is the visitor's own.

### The potter's help

"Help me find it" starts a *search*. Each call has a few *zones*, which are ranges of the four
sliders that make it, and the potter leads the visitor into one. These rules are proved.

- On a borrowed jar, starting a search stops the rocking and brings back the visitor's own last
  settings, with fresh water and an empty basin. On their own jar it changes nothing about the jar,
  its pouring or its rocking. Later advice changes none of those either, and makes no sound.
- A slider is asked for exactly when the jar is in none of the zones, and toward the stretch that's
  marked on it. A mark on Water spans at least 100 ml.
- Every marked setting is on a way into a zone that takes the fewest moves. So a visitor who moves
  only the slider that's asked for, to anywhere in its mark, is never asked for one twice.
- Only a hiss counts toward the potter's words about slow air.

These are only tested.

- The advice reads the sliders and the zones rightly, and gives one step at a time: move a slider,
  pour the spill back, or rock the jar. It follows each slider as it moves, but a step holds still
  while the water sloshes or its slider is on the way. A screen reader is told each step once.
- The zones keep clear of jars that only sometimes work, so the advice may change one that would
  have done.
- A jar that a search brings back is level.
- The spill is asked for only if the jar has too little water without it. That step says to stand
  the jar level first, so that it doesn't all leak out again.
- Whoever follows the advice finds the call, from any jar, with at most one pouring back and then 30
  seconds of "Rock it for me". "Bubbles" is also found within a minute of full tilts by hand, by
  letting the jar stand level and then holding it toward the bird, as its step says. The other calls
  usually work by hand too. slow/survey.stet tries 321,860 searches.
- A search ends when its call is next made, or when the visitor gives up, plays a call or starts
  another search. Its congratulations stay until the next search or play button.
- Outside a search, once the visitor's own jar has hissed for two seconds in all without having
  sung, the potter says that the air is too slow. The count starts half a second after the jar was
  last shaped. The words go at the jar's own next note, a reshaping or a search, and on every screen
  they're hidden while the spout is said to be full.

### Touching the sliders

It's proved that a slider takes no setting while its finger is undecided or scrolling, that only a
move that's more sideways than upright starts a drag, and that a finger which scrolled or stopped a
scroll sets nothing as it lifts. Telling those apart from the browser's events is only tested.

So a touch that scrolls the page, or stops it coasting, moves no slider even for a moment. A tap
sets a slider as the finger lifts, and a sideways drag moves it while the finger is down.

### The page

These rules are all only tested. A *phone* is any upright screen from 360 by 640 up to 896 px wide.

- "Start again" brings back the opening page at once: 450 ml, a 19 mm tube, a 3 ml cavity and a
  plugged second whistle, level and still, unmuted and in cutaway. Nothing of the last visit is
  kept, and nothing else wipes the score.
- No step, mark or message moves a control, and the potter's words fit their box under the jar. On a
  tall screen, the jar has the whole width.
- On a phone, the jar and the potter's words stay in view while the controls scroll under them, and
  the shaping sliders come straight after the rocking controls.
- On a phone, the full spout's message takes the place of "Drag the jar to rock it". It's whole and
  in view whenever the Water slider or "Pour the spill back" is, and hides no control or step.
- On a phone, the page scrolls as a search starts and whenever its step changes, to show the jar,
  the step and the control that it names. In between, the visitor may scroll where they like.
- That scroll waits until every finger, the mouse's button and any key on a slider have been let go,
  or the visitor has left the window. It doesn't wait for a hold on a jar that's already at the top
  of the screen, since that jar won't move.

## Known limits

- Stet's pages are experimental, and the claims about the page's vars assume that those behave as
  its model says. The proofs are about calls that return, so arithmetic, indexes and the sliders'
  ranges are checked at run time wherever they aren't proved.
- The page has been tried only in Chromium, with an emulated touch screen. No real phone or screen
  reader has been tried, and the sound has been measured but not judged by ear.
- The physics is a sketch. It has gravity, inertia, springy air and a Helmholtz resonator, but the
  gulps and the thresholds are tuned by hand, and aren't measured from a real jar.
- A first puff is traced in silence if the sound takes over a second to load, and is late if it
  takes nearly that long.
- A second finger can't call off a puff by sliding away, or press Mute or "Start again".
- On a phone, a double tap on "Help me find it" can move a slider that the first tap brought under
  the finger. With a mouse, a double click starts the search and gives it up.
- On a phone that's held sideways, or is smaller than 360 by 640, a step's control or the full
  spout's message may be off the screen.
- At 1280 by 800, a touch screen scrolls by 17 px.
- A screen reader is told "Found" again for as long as the jar rocks, even on a borrowed jar.
- In a light high-contrast theme, the names of the jar's parts can't be read, and the water's bar
  is gone.

## The code

All of it is in site/src. To follow a tick, read frames, exhibit, state and then visit.

| For | Files |
|-|-|
| The start, and the claims about the whole page | app |
| The state, its actions and its loop | visit, state, exhibit and frames |
| The jar's rules | design, water, air and whistle, which jar puts together, and jug and puff |
| The physics | shape, tube, gulp and sway |
| Holding the jar, and hearing it | hand, listener, recipes and paper |
| Finding the calls | notebook, zones, advice, search, wording and hiss |
| Sound | noises, synth and speaker |
| The picture | stage, clay, cutaway, paintwork, labels, currents, specks, spray, point and svg |
| The controls and instruments | layout, rocker, workshop, guide, potter, ledger, gauge and sonogram |
| Keys, touches and scrolling | input, hold, range, finger and usher |

A file's tests are in the .tests file of the same name, and the helpers that they share are in
page.tests, test/rig.stet and test/visitor.stet. These rules span several files:

| Rule | Tests |
|-|-|
| A stalled pour, and a call's refilling | stall.tests and refill.tests |
| Heard, found and borrowed | guide.tests |
| What counts as each call | listener.tests |
| Searches, and the words about slow air | potter.tests and hiss.tests |
| Dragging, the arrow keys and "Start again" | rocker.tests and exhibit.tests |
| What's in view, and scrolling to a step | layout.tests and usher.tests |
| What only a real browser shows | the scripts in test/, each of which says what it's for |

The page uses Stet's look and icons. It leaves out widgets/shortcuts, which runs a command for each
press, because the arrow keys here act for as long as they're held. It leaves out widgets/toasts,
which would cover a phone's controls, because the potter's words belong beside the jar. It leaves
out widgets/range_slider, because a marked stretch is only shown, and has no thumbs to move.
