// Turns a score into notes for two instruments. A music box has the melody, and a harp the chords.
import ./music { Chord, Pitch, fifth, octave }
import ./score { Played }

pub type Voice = music_box | harp

// `key` is a MIDI number. The note is damped at `until_ms`, unless it has died away by then.
pub data Strike { voice: Voice, key: Int, at_ms: Int, until_ms: Int, strength: F64 }

// How long a note rings if nothing damps it.
pub const ring_ms = 3500

// The gap between the notes of a chord that's strummed.
const strum_ms = 45

pub fn arrange(score: [Played], beat_ms: Int) -> List<Strike> {
  var strikes = List<Strike>()
  for at, played in score {
    start_ms = at * played.bar.notes.size * beat_ms
    chords = if at == score.size - 1 {
      strum(played.bar.chord, ring_ms)
    } else {
      accompaniment(played, beat_ms)
    }

    for strike in melody(played, beat_ms) + chords {
      strikes.push(Strike {
        ..strike,
        at_ms: start_ms + strike.at_ms,
        until_ms: start_ms + strike.until_ms,
        strength: strike.strength * F64(played.loudness()) / 100.0,
      })
    }
  }

  strikes
}

fn melody(played: Played, beat_ms: Int) -> List<Strike> {
  var strikes = List<Strike>()
  for beat, note in played.bar.notes {
    pitch = note else continue
    strikes.push(chime(pitch, beat * beat_ms, if beat == 0 { 1.0 } else { 0.85 }))
  }

  strikes
}

pub fn chime(pitch: Pitch, at_ms: Int, strength: F64) -> Strike {
  Strike { voice: :music_box, key: pitch.key + octave, at_ms, until_ms: at_ms + ring_ms, strength }
}

// The harp strums the chord and then rocks between its notes, except while the phrase is stretched.
fn accompaniment(played: Played, beat_ms: Int) -> List<Strike> {
  beats = played.bar.notes.size
  until_ms = beats * beat_ms
  var strikes = strum(played.bar.chord, until_ms)
  if played.part is :detour(detour, _) and detour.way is :stretch(_) { return strikes }

  keys = upper_keys(played.bar.chord)
  for beat in 1..beats {
    strikes.push(Strike {
      voice: :harp,
      key: keys[beat % keys.size],
      at_ms: beat * beat_ms,
      until_ms,
      strength: 0.3,
    })
  }

  strikes
}

pub fn strum(chord: Chord, until_ms: Int) -> List<Strike> {
  var strikes: List<Strike> = [
    Strike { voice: :harp, key: bass_key(chord), at_ms: 0, until_ms, strength: 0.65 },
  ]
  for i, key in upper_keys(chord) {
    strikes.push(Strike { voice: :harp, key, at_ms: (i + 1) * strum_ms, until_ms, strength: 0.36 })
  }

  strikes
}

fn bass_key(chord: Chord) -> Int { in_octave_from(43, chord.root) }

// These stay in one octave, so that each chord moves as little as it can from the one before.
fn upper_keys(chord: Chord) -> List<Int> {
  [chord.third, fifth, chord.top].map(step => in_octave_from(55, chord.root + step)).sorted()
}

fn in_octave_from(lowest_key: Int, above_c: Int) -> Int {
  lowest_key + (above_c - lowest_key).floor_mod(octave)
}
