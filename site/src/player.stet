// Plays the score, and keeps track of the bar that's being heard.
import ./arrangement { Strike, arrange, chime, strum }
import ./music { Chord, Pitch }
import ./scene { Scene, scene_at }
import ./speaker { Speaker }
import ./state

type Phase = awake | singing(at: Int) | asleep

var phase = Phase.awake

// This is true if the browser wouldn't make a sound. The lullaby then goes by in silence.
pub var is_silent = false

// The score may get shorter a moment before the playing stops.
pub live current_bar = if @phase is :singing(at) and at < state.score.size {
  some(at)
} else {
  none
}

pub live scene = match @current_bar {
  some(at) => scene_at(state.score, at)
  none if @phase == :asleep => scene_at(state.score, state.score.size - 1)
  none => Scene {}
}

pub action play(from: Int) {
  restart if running

  (score, beat_ms) = (copy state.score, state.evening.beat_ms())
  bar_time = Duration.from_ms(beat_ms * state.evening.tune.meter.beats)
  @phase = :singing(from)
  @is_silent = await Speaker.play(arrange(score[from..], beat_ms)) is not :playing

  // Each wait is measured from the start, so that late timers don't add up.
  start = Clock.monotonic()
  for at in from..score.size {
    @phase = :singing(at)
    await sleep(bar_time * (at - from + 1) - (Clock.monotonic() - start))
  }

  @phase = :asleep
}

pub fn stop() {
  if play.running { Speaker.hush() }
  play.stop()
  @phase = :awake
}

pub fn try_note(pitch: Pitch) { try_out([chime(pitch, 0, 0.8)]) }

pub fn try_chord(chord: Chord) { try_out(strum(chord, 1200)) }

action try_out(strikes: List<Strike>) {
  restart if running

  stop()
  _ = await Speaker.play(strikes)
}

// What's heard must never differ from what's shown.
task stop_at_any_change {
  restart on state.score, state.evening.tempo

  stop()
}
