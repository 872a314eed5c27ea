// The loop that keeps the exhibit moving, and hands each frame's sound to the speaker. It starts
// with the page, because app.stet imports this file.
import ./air { tick_seconds }
import ./exhibit { tick }
import ./speaker { Speaker }
import ./synth { Cue }

// A hidden tab gets no frames, so a long gap counts as a short one.
const longest_frame_seconds = 0.1

task run {
  var last_frame = await Window.next_frame(), seconds_owed = 0.0
  loop {
    now = await Window.next_frame()
    seconds_owed += min((now - last_frame) / 1000.0, longest_frame_seconds)
    last_frame = now
    ticks = (seconds_owed / tick_seconds).to_int_clamped(0)
    seconds_owed -= F64(ticks) * tick_seconds
    play_frame(ticks, exhibit.is_muted)
  }
}

fn play_frame(ticks: Size, is_silent: Bool) {
  // The speaker gets the cues of this frame's ticks, all of them and in order, or else silence.
  claim Speaker.play.calls.size == 1 and tick.calls.size == ticks
  claim before Speaker.play(played) {
    if is_silent {
      identical(played, [Cue {}])
    } else {
      played.size == tick.calls.size
        and every i, call in tick.calls { identical(call.result, some(played[i])) }
    }
  }

  var cues = List<Cue>()
  for _ in 0..ticks {
    invariant cues.size == tick.calls.size
    invariant every i, call in tick.calls { identical(call.result, some(cues[i])) }

    cues.push(tick())
  }

  Speaker.play(if is_silent { [Cue {}] } else { cues })
}
