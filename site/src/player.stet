// Plays the score, and keeps track of the bar that's being heard.
import ./arrangement { Strike, arrange, chime, strum }
import ./delivery { Delivery }
import ./detours { Token }
import ./leaving
import ./music { Chord, Pitch }
import ./night { Night }
import ./saved
import ./scene { Scene, scene_at }
import ./score { Played, without_detours }
import ./showing
import ./speaker { Speaker }
import ./toddler

type Phase = awake | rehearsing(at: Int) | singing(at: Int) | interrupted(at: Int) | asleep

var phase = Phase.awake

// The last notes ring on after the last bar, so this stays true until they're hushed.
var may_be_sounding = false

// This is true if the browser wouldn't make a sound. The lullaby then goes by in silence.
pub var is_silent = false

// This is true while the bars go by with a sound that has begun.
var follows_sound = false

// The bar that the latest playing began with.
var first_bar = 0

// The score may get shorter a moment before the playing stops.
pub live current_bar = if @phase is :singing(at) and at < showing.score.size {
  some(at)
} else {
  none
}

pub live rehearsed_bar = if @phase is :rehearsing(at) { some(at) } else { none }

pub live interrupted_bar = if @phase is :interrupted(at) { some(at) } else { none }

pub live scene = match @current_bar {
  some(at) => scene_at(showing.score, at)
  none if @phase == :asleep => scene_at(showing.score, showing.score.size - 1)
  none => Scene {}
}

pub fn play(from: Int) { perform(showing.score, from, showing.delivery) }

// Hearing the tune without its detours doesn't cost the toddler's night, which can be brought back.
pub fn play_afresh() {
  if showing.is_night { toddler.start_afresh() }
  play(0)
}

// Plays just the tune that the parent is writing.
pub fn rehearse() {
  perform(without_detours(showing.score), 0, :whole, is_rehearsal: true)
}

action perform(score: List<Played>, from: Int, delivery: Delivery, is_rehearsal: Bool = false) {
  restart if running

  beat_ms = saved.evening.beat_ms()
  bar_time = Duration.from_ms(saved.evening.bar_ms())
  reach(from, is_rehearsal)
  @first_bar = from
  toddler.forget_refusal()
  @may_be_sounding = true
  @is_silent = await Speaker.play(arrange(score[from..], beat_ms), delivery) is not :playing
  @follows_sound = not @is_silent

  // Each wait is measured from the start, so that late timers don't add up.
  start = Clock.monotonic()
  for at in from..score.size {
    reach(at, is_rehearsal)
    await sleep(bar_time * (at - from + 1) - (Clock.monotonic() - start))
  }

  @follows_sound = false
  @phase = if is_rehearsal { :awake } else { :asleep }
}

fn reach(at: Int, is_rehearsal: Bool) {
  @phase = if is_rehearsal { :rehearsing(at) } else { :singing(at) }
  if showing.is_night and not is_rehearsal { toddler.reach(at) }
}

pub fn can_spend(token: Token) -> Bool {
  showing.is_night and @current_bar is not none and toddler.in_hand(token) > 0
}

pub fn spend(token: Token) {
  if not can_spend(token) { return }
  toddler.press(token, @current_bar else return, (night, at) => revise(night, at))
}

// Has the speaker go on with this night after the bar `at`. Returns false if it's too late for
// that.
fn revise(night: Night, at: Int) -> Bool {
  strikes = arrange(night.score[@first_bar..], saved.evening.beat_ms())
  Speaker.revise(strikes, at + 1 - @first_bar) is :revised
}

pub fn stop() {
  if @may_be_sounding { Speaker.hush() }
  @may_be_sounding = false
  @follows_sound = false
  perform.stop()
  @phase = :awake
}

pub fn try_note(pitch: Pitch) { try_out([chime(pitch, 0, 0.8)]) }

pub fn try_chord(chord: Chord) { try_out(strum(chord, 1200)) }

action try_out(strikes: List<Strike>) {
  restart if running

  stop()
  _ = await Speaker.play(strikes, :whole)
}

// What's heard must never differ from what's shown.
task stop_at_any_change {
  restart on saved.evening, showing.hides_detours, toddler.may_press

  stop()
}

task stop_when_interrupted {
  run while @follows_sound

  _ = await Speaker.wait_for_interruption()
  break_off()
}

task stop_when_left { leaving.on_leave(() => leave()) }

// The speaker cuts off whatever is sounding by itself. A sound that has yet to begin has to be
// stopped here, or it would do so on the page's return.
fn leave() {
  @may_be_sounding = false
  try_out.stop()
  if perform.running { break_off() }
}

fn break_off() {
  reached = @current_bar
  stop()
  if reached is some(at) { @phase = :interrupted(at) }
}
