// The places where a tune is about to end.
import ./music { Bar, Chord, home, is_spelled_with }
import ./tune { Tune }

// These are the chords that make the ear expect home.
pub fn leads_home(chord: Chord) -> Bool { chord is :g | :g7 | :f }

// Whether the bar begins on a note of its chord, which then rings for more than half of it.
fn comes_to_rest(bar: Bar) -> Bool {
  claim result == rests_on_its_chord(bar)

  if bar.notes.is_empty() or bar.notes[0] is none { return false }
  bar.is_in_tune()
    and bar.notes[1..min(bar.notes.size / 2 + 1, bar.notes.size)].all(note => note is none)
}

spec fn rests_on_its_chord(bar: Bar) -> Bool {
  bar.notes.size > 0
    and bar.notes[0] is some(pitch)
    and is_spelled_with(bar.chord, pitch)
    and every beat in 1..bar.notes.size { bar.notes[beat] is none or 2 * beat > bar.notes.size }
}

// An ending is a bar of the home chord that the bar before leads to, and in which the melody either
// rests or runs out.
pub fn is_ending(tune: Tune, index: Int) -> Bool {
  claim result
    == (1 <= index < tune.bars.size
      and tune.bars[index].chord == :c
      and tune.bars[index - 1].chord is :f | :g | :g7
      and (index + 1 == tune.bars.size or rests_on_its_chord(tune.bars[index])))

  0 < index < tune.bars.size
    and tune.bars[index].chord == home
    and leads_home(tune.bars[index - 1].chord)
    and (index == tune.last_index() or comes_to_rest(tune.bars[index]))
}

// The index of each bar that's an ending, in order.
pub fn find(tune: Tune) -> List<Int> {
  claim every index: Int { result.has(index) == is_ending(tune, index) }

  // The page's advice for a last chord that can't be put off is always needed, and always enough.
  claim result.has(tune.bars.size - 1) == (tune.bars[tune.bars.size - 2].chord is :g | :g7 | :f)

  var found = List<Int>()
  for index in 0..tune.bars.size {
    // Without this the prover needs a long search, which doesn't always succeed.
    invariant every other: Int {
      found.has(other) == (other < index and is_ending(tune, other))
    }

    if is_ending(tune, index) { found.push(index) }
  }

  found
}
