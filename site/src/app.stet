// A museum exhibit of a whistling jar, which the visitor rocks, reshapes and listens to.
//
// The claims here say which code may call what. Only in this file do they cover the whole page.
import ./frames
import ./gauge { Gauge }
import ./guide
import ./hand { Hand }
import ./hiss { HissWatch }
import ./jar { Jar }
import ./jug { Jug }
import ./layout { Layout }
import ./notebook { Notebook }
import ./puff { Puff }
import ./speaker { Speaker, WebAudio }
import ./stage { Stage }
import ./state { State }
import ./synth { Batch }
import ./visit { Visit }
import ./workshop

with Speaker = WebAudio {}

view Page() { <Layout/> }

// No handler or task can play anything but the jar's own frames.
claim never uses Speaker.play except [frames.play_frame]
claim never uses Batch.extend except [speaker.send]
claim never uses speaker.send except [WebAudio.play]

// Only the jug pours, so no pour can stall or take the spill without its claims applying.
claim never uses Jar.adjust_fill except [Jug.tick]
claim never uses Jar.return_spill except [Jug.tick]

// The jar changes hands in just these places, each of which tells the notebook.
claim never uses Jar.start_over except [Visit.toggle_recipe]
claim never uses Notebook.own except [Visit.redesign, Visit.start_search]
claim never uses Notebook.hear except [Visit.listen_to]

// Only a shaping slider or a call's help button takes over a borrowed jar, and never a drag.
claim never uses Visit.redesign except [workshop.SliderRow]
claim never uses Visit.start_search except [guide.ask_for_help]

// A puff is the only air that isn't the jar's own, and only a tick's own cue is listened to.
claim never uses Jar.with_outflow except [Puff.through]
claim never uses Puff.tick except [State.blow]
claim never uses Puff.through except [State.blow, Gauge, Stage]
claim never uses Hand.tick except [Visit.tick]
claim never uses HissWatch.hear except [Visit.listen_to]
claim never uses Visit.listen_to except [Visit.tick]
