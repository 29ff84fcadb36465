// Turns a score into notes for two instruments. A music box has the melody, and a harp the chords.
import ./music { Bar, Chord, Pitch, fifth, octave }
import ./score { Part, Played, each_delay_is_heard, most_delays }

pub type Voice = music_box | harp

// `key` is a MIDI number. The note is damped at `until_ms`, unless it has died away by then.
pub data Strike { voice: Voice, key: Int, at_ms: Int, until_ms: Int, strength: F64 }

// How long a note rings if nothing damps it.
pub const ring_ms = 3500

// The gap between the notes of a chord that's strummed.
pub const strum_ms = 45

pub fn arrange(score: [Played], beat_ms: Int) -> List<Strike> {
  // Every bar is sounded, in order, and nothing else is.
  claim identical(result, range_list(0, score.size).flat_map(at => sound_bar(score, at, beat_ms)))

  var strikes = List<Strike>()
  for at in 0..score.size { strikes.append(sound_bar(score, at, beat_ms)) }
  strikes
}

fn sound_bar(score: [Played], at: Int, beat_ms: Int) -> List<Strike> {
  spec written = at_full_volume(score[at].bar, score[at].part, at == score.size - 1, beat_ms)
  spec downbeat_ms = at * score[at].bar.notes.size * beat_ms

  // Each note of both instruments comes in its own bar, and is softened by that bar's delays.
  claim result.size == written.size
  claim every i, strike in result {
    strike.voice == written[i].voice
      and strike.key == written[i].key
      and strike.at_ms == downbeat_ms + written[i].at_ms
      and strike.until_ms == downbeat_ms + written[i].until_ms
      and identical(strike.strength, softened(written[i].strength, score[at].loudness()))
  }

  played = score[at]
  start_ms = at * played.bar.notes.size * beat_ms
  at_full_volume(played.bar, played.part, at == score.size - 1, beat_ms).map(strike => Strike {
    ..strike,
    at_ms: start_ms + strike.at_ms,
    until_ms: start_ms + strike.until_ms,
    strength: softened(strike.strength, played.loudness()),
  })
}

fn softened(strength: F64, percent: Int) -> F64 { strength * F64(percent) / 100.0 }

// No note is left as loud as it was by a later delay, and none is silenced.
pub proof fn every_note_softens(strength: F64, earlier: Played, later: Played) {
  require 0.1 <= strength <= 1.0 and 0 <= earlier.delays < later.delays <= most_delays
  claim 0.0 < softened(strength, later.loudness()) < 0.91 * softened(strength, earlier.loudness())

  each_delay_is_heard(earlier, later)
  spec louder = F64(earlier.loudness())
  spec softer = F64(later.loudness())
  prove 10.0 <= softer <= 100.0 and 10.0 <= louder <= 100.0
  prove softer <= 0.901 * louder
}

// This isn't told how many delays there have been. It does know a detour's bars from the others,
// and only tests show that it strikes them no harder.
fn at_full_volume(bar: Bar, part: Part, is_last: Bool, beat_ms: Int) -> List<Strike> {
  claim every strike in result { 0.1 <= strike.strength <= 1.0 }

  // No note is struck outside its bar, as long as a beat outlasts a strum. The quickest does.
  claim if beat_ms > 3 * strum_ms and bar.notes.size > 0 {
    every strike in result { 0 <= strike.at_ms < bar.notes.size * beat_ms }
  }

  // The music box plays every note of the melody, on its beat and an octave up, and nothing else.
  claim every beat, note in bar.notes {
    if note is some(pitch) {
      any strike in result { sings(strike, pitch, beat * beat_ms) }
    }
  }

  claim every strike in result {
    strike.voice == :harp or any beat, note in bar.notes {
      note is some(pitch) and sings(strike, pitch, beat * beat_ms)
    }
  }

  // The harp plays only notes of the bar's chord, and has its root on the first beat.
  claim every strike in result {
    if strike.voice == :harp { is_in_chord(strike.key, bar.chord) }
  }

  claim any strike in result {
    strike.voice == :harp and strike.at_ms == 0 and strike.key % 12 == bar.chord.root
  }

  chords = if is_last { strum(bar.chord, ring_ms) } else { accompaniment(bar, part, beat_ms) }
  melody(bar, beat_ms) + chords
}

spec fn sings(strike: Strike, pitch: Pitch, at_ms: Int) -> Bool {
  strike.voice == :music_box and strike.key == pitch.key + 12 and strike.at_ms == at_ms
}

spec fn is_in_chord(key: Int, chord: Chord) -> Bool {
  above_root = (key - chord.root) % 12
  above_root == 0 or above_root == chord.third or above_root == 7 or above_root == chord.top
}

fn melody(bar: Bar, beat_ms: Int) -> List<Strike> {
  var strikes = List<Strike>()
  for beat, note in bar.notes {
    pitch = note else continue
    strikes.push(chime(pitch, beat * beat_ms, if beat == 0 { 1.0 } else { 0.85 }))
  }

  strikes
}

pub fn chime(pitch: Pitch, at_ms: Int, strength: F64) -> Strike {
  Strike { voice: :music_box, key: pitch.key + octave, at_ms, until_ms: at_ms + ring_ms, strength }
}

// The harp strums the chord and then rocks between its notes, except while the phrase is stretched.
fn accompaniment(bar: Bar, part: Part, beat_ms: Int) -> List<Strike> {
  beats = bar.notes.size
  until_ms = beats * beat_ms
  var strikes = strum(bar.chord, until_ms)
  if part is :detour(detour, _) and detour.way is :stretch(_) { return strikes }

  keys = upper_keys(bar.chord)
  for beat in 1..beats {
    strikes.push(Strike {
      voice: :harp,
      key: keys[beat % keys.size],
      at_ms: beat * beat_ms,
      until_ms,
      strength: 0.3,
    })
  }

  strikes
}

pub fn strum(chord: Chord, until_ms: Int) -> List<Strike> {
  var strikes: List<Strike> = [
    Strike { voice: :harp, key: bass_key(chord), at_ms: 0, until_ms, strength: 0.65 },
  ]
  for i, key in upper_keys(chord) {
    strikes.push(Strike { voice: :harp, key, at_ms: (i + 1) * strum_ms, until_ms, strength: 0.36 })
  }

  strikes
}

fn bass_key(chord: Chord) -> Int { in_octave_from(43, chord.root) }

// These stay in one octave, so that each chord moves as little as it can from the one before.
fn upper_keys(chord: Chord) -> List<Int> {
  claim result.size == 3 and every key in result { is_in_chord(key, chord) }

  [chord.third, fifth, chord.top].map(step => in_octave_from(55, chord.root + step)).sorted()
}

fn in_octave_from(lowest_key: Int, above_c: Int) -> Int {
  lowest_key + (above_c - lowest_key).floor_mod(octave)
}
