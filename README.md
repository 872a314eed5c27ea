# The Jar That Whistles

A museum exhibit in a web page. You rock a two-chambered clay jar, seen in cutaway, and its water
pushes air through the whistles in a bird's head. The jar is invented, on the principle of the
whistling vessels of the ancient Andes. Every sound is synthesized as the water moves.

- **Rock it** by dragging, by holding ← or →, or with the Tilt slider. Or press "Rock it for me".
- **Shape it** by changing the water, the tube and the whistles. A narrow tube makes one long sigh.
  A wide one lets air gulp back past the water, which breaks the note into a warble or chirps.
- **Press "Try the whistle"** to give it a puff, and hear its note without rocking the jar.
- **Find its six calls** on a jar of your own. The page can play each one for you, and if you press
  "Help me find it", a potter advises you a step at a time.
- **Switch off Cutaway** to see the painted outside.
- **Press "Start again"** to ready the page for the next visitor.

It's written in Stet, whose pages are experimental, and has been tried only in Chromium. Its sound
needs https or localhost.

    stet run --watch        # serves it at http://127.0.0.1:8080
    stet prove              # proves the claims
    stet test --scripts     # runs the tests, some of them in Chromium
    stet release            # writes the site to site/dist

After a change to the physics, the listener, the rocking hand or the words for rocking, check the
advice, which takes about six minutes: `stet build slow/survey.stet && tmp/survey`.

## The rules that it keeps

The jar moves in ticks, 240 to the second. Each rule below is proved of the parts that keep it, such
as the water, the puff or the record of found calls. That each control works the right part, that
nothing else resets that part, and that the page shows its answer, are only tested.

**The water always totals the whole millilitres poured in.** These are proved:

- The two chambers, the tube and the spill add up to exactly what has been poured in, and none of
  them is ever negative.
- Neither chamber holds more than fits, even while it spills. That's 716.702 ml for the spout's, and
  699.737 ml for the bird's.
- Rocking never changes what has been poured in, and never moves spilled water back into the jar.
- Spill goes back through the spout, a millilitre a tick, when there's room and either the visitor
  has asked for it, or a call is playing and the whistle isn't flooded. Otherwise it stays in the
  basin, until the Water slider takes it or the jar is filled afresh. Pouring it back never changes
  what has been poured in.
- The four rounded figures add up to that total too, and each is within a millilitre of the truth.

**A pour that the visitor asked for never stays stalled without the page saying why.** These are
proved:

- In any tick in which the visitor is waiting for water and none goes in, the message that the spout
  is full is on.
- It comes on only when the spout is within 15 ml of its brim and the visitor is waiting, so never
  for a call's own pouring. It stays until that pour is finished or called off, and for at most half
  a second more.

**A whistle sounds only while air is driven out through it fast enough, and a flooded whistle only
bubbles.** These are proved, for both whistles:

- An unplugged whistle has a note exactly when it isn't flooded and air is leaving at its threshold
  or faster. That threshold is between 20 and 80 ml a second for every cavity.
- Apart from a puff, air counts as leaving only if the bird's air was squeezed, and lost at least
  that much in that tick. What escapes along the tube doesn't count. Pouring and reshaping add no
  air, and a freshly filled jar has none squeezed.
- Only water squeezes that air, since the bird never draws in more than it has room for. Air starts
  a gulp along the tube only while water is running the other way.
- A flooded whistle bubbles, or is silent.
- It's flooded exactly when the bird's water fills the room below it, allowing for the tilt and the
  slosh. Working out that room is only tested. A full bird's whistle is always flooded.
- Each frame hands the speaker either silence or the sound of each of its ticks, unchanged and in
  order, and nothing else hands it any sound. That it's silence just when muted is only tested.
- Once the synthesizer has loaded, those ticks are packed for it unchanged and in order, and it
  queues each batch that reaches it. Their delivery is only tested.
- It keeps the latest fifth of a second of them. If it runs out, it holds the last sound for a tenth
  of a second, and then stops.
- It sings one note for each whistle that has a note in the tick that it's playing, and no other.

**No sound from a borrowed jar counts toward finding a call.** That a lent jar stays noted as
borrowed, and that no control but "Start again" wipes the score, are only tested. These are proved:

- A call becomes found exactly when it's recognized while the jar is noted as the visitor's own.
  Hearing more calls never takes it back, and the score counts it once.
- A play button notes its jar as borrowed before it lends it. When reshaping or a search makes that
  jar the visitor's own, any call that was under way has to begin again.
- Starting a search on a borrowed jar stops the rocking, and brings back the settings that were set
  aside, with fresh water and an empty basin. On the visitor's own jar, it changes nothing about the
  jar, its pouring or its rocking.
- Bringing the advice up to date changes none of those either, and makes no sound.

**A puff never counts toward a call, and moves no water, no slider and no tilt.** These are proved:

- Calls and the words about slow air go only by the sound of the jar's own air, and never by a
  puff's. That they come just as they would without the puff is only tested.
- Neither the press nor the blowing changes the jar, its sliders, its pouring or its rocking, the
  calls heard and found, the words about slow air or the search.
- Asking for a puff during one does nothing. Left alone, a puff blows for half a second.
- During a puff, each open whistle that isn't flooded has a note within a tenth of its cavity's
  pitch, on any jar. A flooded one has none.

**The advice leads straight to a jar that makes the call.** Each call has a few zones, which are
ranges of the four sliders. That their jars make the call is only tested. So are reading the jar's
settings, comparing them with a zone, and putting the move into words. These are proved of the
choice of move:

- A slider is asked for exactly when the jar is in none of the zones, and toward its mark.
- Every setting that's marked is on a way into a zone that takes the fewest moves. So a visitor who
  moves only the slider that's asked for, to anywhere in its mark, is never asked for one twice.
- A mark on Water spans at least 100 ml.

**Notes shorter than a twentieth of a second never count as chirps.** It's proved that a note adds
to a run only in its twelfth unbroken tick, and that the run is named just as its fourth chirp
counts. That a pause or a flood ends a run is only tested.

**Scrolling the page never changes the jar, its sliders or whose it is.** It's proved that a slider
takes no setting while its finger is undecided or scrolling, that only a move that's more sideways
than upright starts a drag, and that a finger which scrolled or stopped a scroll sets nothing as it
lifts. Telling those apart from the browser's events, and putting the thumb back, are only tested.

## Finding the calls

- **Playing a call lends the visitor its jar.** That stays borrowed, even after the call stops,
  until they move a shaping slider or start a search. Any other jar is their own, even one that's
  shaped just like a call's.
- **A call is "heard" on a borrowed jar, and "found" if it's made wholly on their own,** however
  it's rocked, with or without a search. Only found calls score, and none goes back to heard.
- **A run takes four chirps, and a note is a chirp only if it lasts a twentieth of a second.** That
  goes for heard, found and the trace's names alike.
- **"Help me find it" starts a search,** in place of any other. On a borrowed jar, that stops the
  rocking and brings back the visitor's own last settings, level, with fresh water and an empty
  basin. Otherwise a search never touches the jar. It ends when its call is next made, or when the
  visitor gives up or presses a call's play button. Its congratulations stay until the next search,
  play button or fresh start.
- **Advice is one step at a time:** move a slider to the stretch that's marked on it, pour the spill
  back, or rock the jar. It starts from the visitor's jar, and follows each slider as it moves. The
  zones keep clear of jars that only sometimes work, so it may change one that would have done.
- **The spill is asked for only if the jar has too little water without it.** That step says to
  stand the jar level first, since one that's left tipped toward the bird can leak it all again.
- **Whoever follows the advice finds the call,** from any jar and any state of its water. That takes
  at most one move of each slider, one pouring back, and then 30 seconds of "Rock it for me".
- **"Bubbles" is found by hand too,** by doing what each step says with full tilts. That takes at
  most one pouring back and a minute of rocking. Its step says to let the jar stand level, and then
  to hold it toward the bird, since a tip to the spout would spill it.
- **A jar that only hisses says why.** Outside a search, once the visitor's own jar has hissed for
  two seconds in all without having sung, the page says that the air is too slow. It counts from
  half a second after the jar was last shaped. The words go at the jar's own next note, or at a
  reshaping or a search. On any screen, they're hidden while the page says that the spout is full.
- **"Start again"** brings back the opening jar, level and still, unmuted and in cutaway, with no
  spill, waiting pour, puff, message, mark, search or trace.
- **The potter's words have a box of their own under the jar,** so they never move a control. On a
  phone, the sliders come straight after the rocking controls. On a tall screen, the jar has the
  whole width.

## On a phone

- **A touch that scrolls the page moves no slider,** even for a moment, so it takes over no borrowed
  jar and stops no rocking. Nor does one that only stops a coasting page. A tap sets a slider as the
  finger lifts, and a sideways drag moves it while the finger is down.
- **The jar and the potter's words stay in view** while the controls scroll under them. This rule
  and those below cover upright phones of 360 by 640 and larger, up to 896 px wide, where the page
  stops being one column.
- **The reason for a stalled pour shows just under the jar,** in place of "Drag the jar to rock it".
  So it's whole and in view whenever the Water slider or "Pour the spill back" is. It moves no
  control, and hides no control or step.
- **Each step shows together with the jar and the control that it names,** which is the marked
  slider, "Pour the spill back" or "Rock it for me". The page scrolls there by itself as a search
  starts, and whenever its step changes. In between, the visitor may scroll where they like.
- **Advice never moves a control that's being held.** That scroll waits until every finger, the
  mouse's button and any key on a slider have been let go. It doesn't wait for a hold on a jar
  that's already at the top of the screen, which it leaves where it is.

## Trying the whistle

- **A press blows one puff, half a second long,** by mouse, finger or key, on a still jar or a
  rocked one. Holding the button gives just one, and a press during a puff does nothing.
- **Each open whistle sings within a tenth of the pitch that its slider shows,** whatever the tube,
  and on a dry jar too. Moving a cavity slider during a puff changes its note.
- **A flooded whistle still only bubbles,** even for a puff.
- **While it lasts, the puff takes the place of the jar's own air at the whistles.** It's 105 ml a
  second, and the speaker, the trace, the gauge and the picture all follow it. Mute silences it.
  Only "Start again" cuts it off.
- **A puff never counts toward a call,** heard or found. Calls and the words about slow air go by
  the jar's own air alone, which runs on under a puff, so they come just as they would without it.
- **A puff moves no water, no slider and no tilt.** A borrowed jar stays borrowed, a playing call
  goes on playing, and a search keeps its step.
- **A puff waits for sound that's still starting,** as it is at the first press on a fresh page, so
  that all of it is heard. After a second it goes ahead anyway.

## Its other rules

- **"Poured in" is a net figure.** Turning the Water slider down takes whole millilitres back out,
  from the spill first. Playing one of the six calls starts with fresh water and an empty basin.
- **A playing call refills itself.** While a call's button shows it as playing, the page pours the
  spill back between floods. That ends as soon as the call stops, however it's stopped. The button
  also shows the visitor's own jar as playing, if it's shaped like the call's and rocking itself.
- **A pour that's held up says why,** under the water's figures, or on a phone under the jar: the
  spout is full, and tipping toward the bird makes room. The message stays for the rest of that
  pour, even once the water runs freely, so that it can't flicker and a screen reader is told once.
- **A narrowed tube** may take a second to drain, and may keep 0.01 ml too much.
- **A first drag on a touch screen is silent,** because the browser allows sound only once a finger
  has lifted. So on a device with a touch screen, the picture says "Tap for sound" whenever sound
  isn't running, unless the page is muted or says that it can't play sound. A tap anywhere will do.
  A mouse or a keyboard needs no extra step.
- **The sound may trail the picture,** by a fifth of a second at most after a stall.
- **A call counts while the page is muted,** since a visitor who can't hear can still see it.

## Where the proofs stop

These are only tested:

- **That following the advice finds the call in time.** The zones were measured by simulation.
  slow/survey.stet follows 321,860 searches, from every setting of Water and Tube, with random
  whistles, tilts, spills and pauses, and all keep to the limits. Of those, 45,980 seek "Bubbles" by
  hand, as the step's words say. The tests follow 1,242, and try every zone's corners. By hand, the
  other five calls usually work too, but for them only "Rock it for me" is promised.
- **That a tube of 10 mm or less makes no run of chirps** under "Rock it for me", on 200 drawn jars.
- **What's in view on a phone,** on nine upright screens from 360 by 640 to 896 by 900, and **what a
  touch does to a slider,** at 17 angles. Both use Chromium's emulated touch screen.
- **When the spill is asked for, and that a step holds still** while the water sloshes or its slider
  is on its way. test/announce.py watches that each step changes the live region once.
- **The potter's words and marks, "Start again", and the layouts.** Of the complaint that the air is
  too slow, it's proved that only a hiss brings it nearer and that a note ends it, but its timing is
  tested.
- **The puff's button, what's drawn of a puff, and that "Start again" cuts one off.** Four jars are
  rocked with and without puffs, and show the same figures, tilt, marks and messages. test/puff.py
  holds Enter, the mouse and a finger on the button in Chromium, and times a fresh page's first puff
  at the loudspeaker while the synthesizer loads late.
- **The room below the whistle** takes trigonometry. It's within 2 microlitres of a separate formula
  at 20 mixes of tilt and slosh, and flooding is compared with the drawn water frame by frame.
- **How fast the water runs, and when it spills.** The spout runs over only once it's full, and the
  beak dribbles when the whistle is under water.
- **That a call goes on.** "Bubbles" is made in each of 20 minutes, and every call in each of ten.
  That the jug takes a call as playing just when its button does is only tested too.
- **That the full spout's message is drawn,** moves no control, and changes its live region only as
  it comes and goes, which test/announce.py watches. No real screen reader has been tried.
- **The tube holds no more than fits,** to within 0.01 ml, except that it takes up to a second to
  drain after it's narrowed.
- **The last hop, from the speaker's line to the audio thread.** `feed_synth` can't open a batch of
  ticks, but it could still drop, repeat or delay a whole one, give the synthesizer a wrong sample
  rate, or wire or alter its output. So test/listen.py listens to a real browser's loudspeaker. It
  hears a note, two at once for a second in the duet, a hiss from slow air, bubbles from a flood,
  and silence when it's muted. In slow air or a flood it finds no held note, even the faintest that
  a whistle sings, and in an indrawn breath no loud one. It would miss the odd lost batch, a lag, or
  a faint note that slides or lasts under two thirds of a second.
- **A browser that refuses sound.** A notice takes the place of Mute, until the sound comes back.
  test/mishaps.py tries that, and a drag whose release never arrives.
- **"Tap for sound".** test/touch.py checks when the words show, and that they're clear of the jar,
  on Chromium's emulated touch screen. No real phone has been tried.
- **What the samples sound like, and when.** A note has its pitch, and fades within a thirtieth of a
  second of its end, even into a flood. No breath, bubble or splash holds a tone, and the second
  whistle adds nothing unless it has a note. The sound catches up within a second of a stall.
- **The controls, muting, the naming of calls and what the page draws.**

The claims about the page's loop assume that its vars behave as Stet's experimental model says. The
proofs are about calls that return: arithmetic, indexes and the sliders' ranges are checked at run
time wherever they aren't proved. The sound has been measured, but nobody has yet judged it by ear.

The physics is a sketch. It has gravity, inertia, springy air and a Helmholtz resonator, but the
gulps and the thresholds are tuned by hand, and aren't measured from a real jar.

## Known limits

These are from REVIEWS.md.

- A first puff is traced in silence if the sound takes over a second to load, and is late if it
  takes nearly that long.
- A second finger can't call off a puff by sliding away, or press Mute or "Start again".
- On a phone, a double tap on "Help me find it" can move a slider that the first tap brought under
  the finger. With a mouse, a double click starts the search and gives it up.
- On a phone that's held sideways, or is smaller than 360 by 640, a step's control or the reason for
  a stalled pour may be off the screen.
- At 1280 by 800, a touch screen scrolls by 17 px.
- A screen reader is told "Found" again for as long as the jar rocks, even on a borrowed jar.
- In a light high-contrast theme, the names of the jar's parts can't be read, and the water's bar
  is gone.

## The code

All of it is in site/src.

| For | Files |
|-|-|
| The rules | water, air and whistle, which jar puts together, and jug and puff |
| The physics | shape, tube, gulp and sway |
| Holding the jar, and hearing it | hand, listener, recipes and paper |
| Finding the calls | notebook, zones, advice, search, wording and hiss |
| Sound | noises, synth and speaker |
| The page's state and its loop | exhibit |
| The picture | stage, clay, cutaway, paintwork, labels, currents, specks and spray |
| The controls and instruments | app, rocker, workshop, guide, potter, ledger, gauge and sonogram |
| Touching a slider, and scrolling to a step | finger, range and usher |

The page uses Stet's look and icons. It leaves out widgets/shortcuts, which runs a command for each
press, because the arrow keys here act for as long as they're held. It leaves out widgets/toasts,
which would cover a phone's controls, because the potter's words belong beside the jar. It leaves
out widgets/range_slider, because a marked stretch is only shown, and has no thumbs to move.
