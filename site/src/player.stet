// Plays the score, and keeps track of the bar that's being heard.
import ./arrangement { Strike, arrange, chime, strum }
import ./delivery { Delivery }
import ./detours { Token }
import ./leaving
import ./music { Chord, Pitch }
import ./night { Night }
import ./saved
import ./scene { Scene, scene_at }
import ./score { Played, without_detours }
import ./showing
import ./speaker { Speaker }
import ./toddler

// The lullaby is the diagram's score. A rehearsal is Listen, which plays the editor's tune alone.
type Piece = lullaby | rehearsal

// It began with the bar `first`, and has reached the bar `at`. It has no sound until the speaker
// has started, or at all if the browser refuses. One that takes over from another has that one's
// sound meanwhile.
data Playing { piece: Piece, first: Int, at: Int, has_sound: Bool }

// Once a piece has finished, its last notes ring on. An interrupted lullaby is as silent as one
// that was stopped, but its bar is named.
type Phase = stopped | playing(Playing) | finished(Piece) | interrupted(at: Int)

var phase = Phase.stopped

// Whether the browser refused the last piece that it answered for. That's news of the browser and
// not of what's sounding, so it outlasts every phase.
pub var was_refused_sound = false

live playing: Playing? = if @phase is :playing(now) { now } else { none }

live has_sound = @playing?.has_sound else false

// The score may get shorter a moment before the playing stops.
pub live current_bar: Int? = if bar_of(:lullaby) is some(at) and at < showing.score.size {
  at
} else {
  none
}

live is_night_playing = showing.is_night and @current_bar is not none

pub live rehearsed_bar = bar_of(:rehearsal)

pub live interrupted_bar = if @phase is :interrupted(at) { some(at) } else { none }

pub live scene = match @current_bar {
  some(at) => scene_at(showing.score, at)
  none if @phase == :finished(:lullaby) => scene_at(showing.score, showing.score.size - 1)
  none => Scene {}
}

fn bar_of(piece: Piece) -> Int? {
  if @playing?.piece == piece { @playing?.at } else { none }
}

pub fn play(from: Int) { perform(:lullaby, showing.score, from, showing.delivery) }

// Hearing the tune without its detours doesn't cost the toddler's night, which can be brought back.
pub fn play_afresh() {
  if showing.is_night { toddler.start_afresh() }
  play(0)
}

pub fn rehearse() {
  perform(:rehearsal, without_detours(showing.score), 0, :whole)
}

action perform(piece: Piece, score: List<Played>, first: Int, delivery: Delivery) {
  restart if running

  bar_time = Duration.from_ms(saved.evening.bar_ms())
  toddler.forget_refusal()
  reach(Playing { piece, first, at: first, has_sound: @has_sound })
  strikes = arrange(score[first..], saved.evening.beat_ms())
  has_begun = await Speaker.play(strikes, delivery) is :playing
  @was_refused_sound = not has_begun

  // Each wait is measured from the start, so that late timers don't add up.
  start = Clock.monotonic()
  for at in first..score.size {
    reach(Playing { piece, first, at, has_sound: has_begun })
    await sleep(bar_time * (at - first + 1) - (Clock.monotonic() - start))
  }

  @phase = :finished(piece)
}

fn reach(now: Playing) {
  @phase = :playing(now)
  if @is_night_playing { toddler.reach(now.at) }
}

pub fn can_spend(token: Token) -> Bool { @is_night_playing and toddler.in_hand(token) > 0 }

pub fn spend(token: Token) {
  if can_spend(token) and @playing is some(now) {
    toddler.press(token, now.at, (night, at) => revise(night, now.first, at))
  }
}

// Has the speaker go on with this night after the bar `at`. Returns false if it's too late.
fn revise(night: Night, first: Int, at: Int) -> Bool {
  strikes = arrange(night.score[first..], saved.evening.beat_ms())
  Speaker.revise(strikes, at + 1 - first) is :revised
}

pub fn stop() {
  if @phase is :playing(_) | :finished(_) { Speaker.hush() }
  perform.stop()
  @phase = :stopped
}

pub fn try_note(pitch: Pitch) { try_out([chime(pitch, 0, 0.8)]) }

pub fn try_chord(chord: Chord) { try_out(strum(chord, 1200)) }

// This sounds while the phase is :stopped, so the edit that brought it about doesn't hush it.
action try_out(strikes: List<Strike>) {
  restart if running

  stop()
  _ = await Speaker.play(strikes, :whole)
}

// What's heard must never differ from what's shown.
task stop_at_any_change {
  restart on saved.evening, showing.hides_detours, toddler.may_press

  stop()
}

task stop_when_interrupted {
  run while @has_sound

  _ = await Speaker.wait_for_interruption()
  break_off()
}

task stop_when_left { leaving.on_leave(() => leave()) }

// A sound that has yet to begin is stopped too, or it would begin on the page's return.
fn leave() {
  speaker.unplug()
  try_out.stop()
  if @playing is not none { break_off() }
}

// The speaker has been unplugged, so there's nothing to hush.
fn break_off() {
  perform.stop()
  @phase = if @current_bar is some(at) { :interrupted(at) } else { :stopped }
}
