// Makes the sound, sample by sample. Each note is a few sine waves that die away.
import math { tau }
import ./arrangement { Strike, Voice, ring_ms }

pub const sample_rate = 24_000
const samples_per_ms = sample_rate / 1000

// This leaves room for a full chord under nearly any melody.
const gain = 0.26

// No sample goes past this, since one past 1 would clip.
const ceiling = 0.99

// A note takes this many samples to start and to stop, or it would click.
const attack = 5 * samples_per_ms
const release = 160 * samples_per_ms

// `ratio` is to the note's own frequency, and `seconds` is the time to fade to about a third.
data Overtone { ratio: F64, level: F64, seconds: F64 }

// A music box's tooth has an overtone that's out of tune, which gives it its glint.
const music_box = [
  Overtone { ratio: 1.0, level: 0.8, seconds: 0.7 },
  Overtone { ratio: 2.0, level: 0.14, seconds: 0.35 },
  Overtone { ratio: 4.0, level: 0.05, seconds: 0.15 },
  Overtone { ratio: 6.27, level: 0.04, seconds: 0.05 },
]

const harp = [
  Overtone { ratio: 1.0, level: 0.6, seconds: 1.1 },
  Overtone { ratio: 2.0, level: 0.3, seconds: 0.7 },
  Overtone { ratio: 3.0, level: 0.12, seconds: 0.4 },
  Overtone { ratio: 4.0, level: 0.05, seconds: 0.2 },
]

pub fn render(strikes: [Strike]) -> List<F32> {
  last_ms = strikes.map(strike => strike.until_ms).max() else 0
  var mix = List.filled(last_ms * samples_per_ms + release, 0.0)
  var waves = Map<(Voice, Int), List<F64>>()
  for strike in strikes {
    note = (strike.voice, strike.key)
    if not waves.has(note) { waves[note] = wave_of(strike.voice, strike.key) }
    add_strike(edit mix, waves[note], strike)
  }

  add_room(edit mix)
  level = level_for(mix)
  mix.map(sample => F32(sample * level))
}

// Quick notes that ring on can pile up in step with each other. The whole sound is then turned
// down, so that each delay still makes it as much softer.
fn level_for(mix: [F64]) -> F64 {
  var peak = 0.0
  for sample in mix {
    if sample.abs() > peak { peak = sample.abs() }
  }

  if peak * gain > ceiling { ceiling / peak } else { gain }
}

fn wave_of(voice: Voice, key: Int) -> List<F64> {
  hertz = 440.0 * (F64(key - 69) / 12.0).exp2()
  var wave = List.filled(ring_ms * samples_per_ms + release, 0.0)
  for overtone in (if voice == :harp { harp } else { music_box }) {
    add_overtone(edit wave, hertz, overtone)
  }

  for i in 0..attack { wave[i] *= F64(i) / F64(attack) }
  wave
}

// A point that turns and shrinks a little at each sample traces a fading sine wave, and costs far
// less than calling sin each time.
fn add_overtone(edit wave: [F64], hertz: F64, overtone: Overtone) {
  turn = tau * hertz * overtone.ratio / F64(sample_rate)
  shrink = (-1.0 / (overtone.seconds * F64(sample_rate))).exp()
  (cos, sin) = (shrink * turn.cos(), shrink * turn.sin())
  var x = overtone.level, y = 0.0
  for i in 0..wave.size {
    wave[i] += y
    next_x = x * cos - y * sin
    y = x * sin + y * cos
    x = next_x
  }
}

fn add_strike(edit mix: [F64], wave: [F64], strike: Strike) {
  start = strike.at_ms * samples_per_ms
  held = min(strike.until_ms - strike.at_ms, ring_ms) * samples_per_ms
  for i in 0..held { mix[start + i] += strike.strength * wave[i] }
  for i in 0..release {
    mix[start + held + i] += strike.strength * wave[held + i] * (1.0 - F64(i) / F64(release))
  }
}

// Faint, dull echoes at uneven gaps make it sound as if it's in a bedroom.
fn add_room(edit mix: [F64]) {
  for gap_ms in [71, 113, 173] {
    gap = gap_ms * samples_per_ms
    var echo = 0.0
    for i in gap..mix.size {
      echo += 0.3 * (mix[i - gap] - echo)
      mix[i] += 0.12 * echo
    }
  }
}
