// How keys move through a melody and change its notes.
import ./music { Pitch }
import ./tune { Tune }

// A beat in the tune.
pub data Spot { bar: Int, beat: Int }

// Goes some beats forward or back, and stops at either end of the tune.
pub fn Spot.moved(self, steps: Int, tune: Tune) -> Spot {
  claim 0 <= result.bar < tune.bars.size and 0 <= result.beat < tune.meter.beats

  beats = tune.meter.beats
  count = (@bar * beats + @beat + steps).clamp(0, tune.bars.size * beats - 1)
  Spot { bar: count / beats, beat: count % beats }
}

// The latest note before a spot. A melody is taken to start from E, in the middle.
pub fn note_before(tune: Tune, spot: Spot) -> Pitch {
  notes = tune.bars.flat_map(bar => bar.notes)
  heard = notes[..spot.bar * tune.meter.beats + spot.beat].filter_map(note => note)
  heard.last() else Pitch.e
}

// The note with this name that's nearest to another, since a lullaby seldom leaps.
pub fn note_named(name: Str, near: Pitch) -> Pitch? {
  named = Pitch.all.filter(pitch => "{pitch.letter}".equals_no_case_ascii(name))
  named.min_by(pitch => (pitch.key - near.key).abs())
}

pub fn nudged(pitch: Pitch, steps: Int) -> Pitch {
  Pitch.all[(Int(pitch) + steps).clamp(0, Pitch.all.size - 1)]
}
