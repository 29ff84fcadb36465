// Makes the sound, sample by sample. Each note is a few sine waves that die away.
import math { tau }
import ./arrangement { Strike, Voice, ring_ms }

pub const sample_rate = 24_000
pub const samples_per_ms = sample_rate / 1000

// This leaves room for a full chord under nearly any melody.
const gain = 0.26

// No sample goes past this, since one past 1 would clip.
const ceiling = 0.99

// A note takes this many samples to start and to stop, or it would click.
const attack = 5 * samples_per_ms
const release = 160 * samples_per_ms

// `ratio` is to the note's own frequency, and `seconds` is the time to fade to about a third.
data Overtone { ratio: F64, level: F64, seconds: F64 }

// A music box's tooth has an overtone that's out of tune, which gives it its glint.
const music_box = [
  Overtone { ratio: 1.0, level: 0.8, seconds: 0.7 },
  Overtone { ratio: 2.0, level: 0.14, seconds: 0.35 },
  Overtone { ratio: 4.0, level: 0.05, seconds: 0.15 },
  Overtone { ratio: 6.27, level: 0.04, seconds: 0.05 },
]

const harp = [
  Overtone { ratio: 1.0, level: 0.6, seconds: 1.1 },
  Overtone { ratio: 2.0, level: 0.3, seconds: 0.7 },
  Overtone { ratio: 3.0, level: 0.12, seconds: 0.4 },
  Overtone { ratio: 4.0, level: 0.05, seconds: 0.2 },
]

// Each note's wave is worked out once, when it's first needed.
pub type Waves { known: Map<(Voice, Int), List<F64>> }

pub fn Waves.new() -> Waves { Waves { known: Map() } }

// How many samples the notes last.
pub fn length_of(strikes: [Strike]) -> Int {
  (strikes.map(strike => strike.until_ms).max() else 0) * samples_per_ms + release
}

pub fn render(strikes: [Strike]) -> List<F32> {
  var stream = Stream(), waves = Waves()
  mix = stream.mix(strikes, length_of(strikes), edit waves)
  level = level_for(mix)
  mix.map(sample => F32(sample * level))
}

// All that a Stream gives for these notes.
pub fn render_streamed(strikes: [Strike]) -> List<F32> {
  var stream = Stream(), waves = Waves()
  stream.next(strikes, length_of(strikes), edit waves)
}

// Makes a sound a piece at a time. No sample depends on a note that's struck after it, so the notes
// to come can be changed without a seam.
pub type Stream { pub readonly made: Int, echoes: List<Echo>, level: F64 }

// Faint, dull echoes at uneven gaps make it sound as if it's in a bedroom.
pub fn Stream.new() -> Stream {
  echoes = [71, 113, 173].map(gap_ms => Echo { recent: List.filled(gap_ms * samples_per_ms, 0.0) })
  Stream { made: 0, echoes, level: gain }
}

// What has been heard can't be turned down, so a sound that would clip is turned down from there
// on.
pub fn Stream.next(edit self, strikes: [Strike], size: Int, edit waves: Waves) -> List<F32> {
  mix = @mix(strikes, size, edit waves)
  var samples = List.filled(size, F32(0.0))
  for i, sample in mix {
    if sample.abs() * @level > ceiling { @level = ceiling / sample.abs() }
    samples[i] = F32(sample * @level)
  }

  samples
}

fn Stream.mix(edit self, strikes: [Strike], size: Int, edit waves: Waves) -> List<F64> {
  var mix = List.filled(size, 0.0)
  for strike in strikes {
    start = strike.at_ms * samples_per_ms - @made
    held = min(strike.until_ms - strike.at_ms, ring_ms) * samples_per_ms
    if start >= size or start + held + release <= 0 { continue }
    note = (strike.voice, strike.key)
    if not waves.known.has(note) { waves.known[note] = wave_of(strike.voice, strike.key) }
    add_strike(edit mix, waves.known[note], start, held, strike.strength)
  }

  for edit echo in @echoes { echo.add_to(edit mix) }
  @made += size
  mix
}

// Quick notes that ring on can pile up in step with each other. The whole sound is then turned
// down, so that each delay still makes it as much softer.
fn level_for(mix: [F64]) -> F64 {
  var peak = 0.0
  for sample in mix {
    if sample.abs() > peak { peak = sample.abs() }
  }

  if peak * gain > ceiling { ceiling / peak } else { gain }
}

fn wave_of(voice: Voice, key: Int) -> List<F64> {
  hertz = 440.0 * (F64(key - 69) / 12.0).exp2()
  var wave = List.filled(ring_ms * samples_per_ms + release, 0.0)
  for overtone in (if voice == :harp { harp } else { music_box }) {
    add_overtone(edit wave, hertz, overtone)
  }

  for i in 0..attack { wave[i] *= F64(i) / F64(attack) }
  wave
}

// A point that turns and shrinks a little at each sample traces a fading sine wave, and costs far
// less than calling sin each time.
fn add_overtone(edit wave: [F64], hertz: F64, overtone: Overtone) {
  turn = tau * hertz * overtone.ratio / F64(sample_rate)
  shrink = (-1.0 / (overtone.seconds * F64(sample_rate))).exp()
  (cos, sin) = (shrink * turn.cos(), shrink * turn.sin())
  var x = overtone.level, y = 0.0
  for i in 0..wave.size {
    wave[i] += y
    next_x = x * cos - y * sin
    y = x * sin + y * cos
    x = next_x
  }
}

// The note may start before the mix does, and may outlast it.
fn add_strike(edit mix: [F64], wave: [F64], start: Int, held: Int, strength: F64) {
  for i in max(0, -start)..min(held, mix.size - start) { mix[start + i] += strength * wave[i] }

  damped = start + held
  for i in max(0, -damped)..min(release, mix.size - damped) {
    mix[damped + i] += strength * wave[held + i] * (1.0 - F64(i) / F64(release))
  }
}

// `recent` has the samples that haven't come back yet, and `dulled` is the latest that has.
type Echo { recent: List<F64>, dulled: F64 = 0.0 }

fn Echo.add_to(edit self, edit mix: [F64]) {
  gap = @recent.size
  var dulled = @dulled
  for i in 0..mix.size {
    dulled += 0.3 * ((if i < gap { @recent[i] } else { mix[i - gap] }) - dulled)
    mix[i] += 0.12 * dulled
  }

  fresh = min(gap, mix.size)
  @recent = @recent[fresh..] + mix[mix.size - fresh..]
  @dulled = dulled
}
