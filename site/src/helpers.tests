// Tunes and evenings for any test to use. What needs a page is in page_helpers.tests.
import math { tau }
import ./evening { Evening }
import ./music { Bar, Pitch, everyday_chords }
import ./notation
import ./synth { sample_rate }
import ./tune { Meter, Tune, most_bars }

// The first lullaby's tune.
pub const two_endings = "C:E-G,F:A-c,G7:BGF,C:E--,Am:EAc,Dm:A-F,G7:GFD,C:C--"

pub fn tune_of(text: Str) -> Tune { notation.read_tune(text) else panic("not a tune: {text}") }

pub fn evening_of(code: Str) -> Evening {
  Evening.from_code(code) else panic("not an evening: {code}")
}

// A short tune on which all twelve tokens are spent.
pub fn fullest_evening() -> Evening { evening_of("F:AF,G:DB,C:C-,F:FA,G7:GD,C:C-~4~4~4~32~120") }

// Random bars seldom make a lullaby, so generated tests draw one of these and build a tune from it.
pub data Sketch { meter: Meter, bars: List<SketchedBar> }

pub type SketchedBar =
  | any_bar(chord: u8, notes: List<Pitch?>)
  | cadence(chord: u8, from: Pitch, to: Pitch)

pub fn Sketch.tune(self) -> Tune {
  var bars = List<Bar>()
  for sketched in @bars {
    match sketched {
      :any_bar(chord, notes) => bars.push(@bar(chord, notes))
      :cadence(chord, from, to) => bars.extend([@bar(3 + chord % 3, [from]), @bar(0, [to])])
    }
  }

  bars.truncate(most_bars - 2)
  bars.extend([@bar(5, [Pitch.d]), @bar(0, [Pitch.c])])
  Tune.of(@meter, bars) else panic("a sketch makes a tune")
}

fn Sketch.bar(self, chord: u8, notes: [Pitch?]) -> Bar {
  Bar {
    chord: everyday_chords[Int(chord) % everyday_chords.size],
    notes: List.filled_by(@meter.beats, beat => notes.get(beat) else none),
  }
}

// How strongly a MIDI key sounds for 200 ms from some moment. It listens only to the samples, so it
// shares none of the synthesizer's mistakes.
pub fn strength_of(key: Int, samples: [F32], at_ms: Int) -> F64 {
  turn = tau * 440.0 * (2.0).pow(F64(key - 69) / 12.0) / F64(sample_rate)
  size = sample_rate / 5
  start = at_ms * sample_rate / 1000
  var x = 0.0, y = 0.0
  for i, sample in samples[start..start + size] {
    faded = F64(sample) * (1.0 - (tau * F64(i) / F64(size)).cos())
    x += faded * (turn * F64(i)).cos()
    y += faded * (turn * F64(i)).sin()
  }

  2.0 * (x * x + y * y).sqrt() / F64(size)
}
