// Suggests chords for a melody, for a parent who knows how it goes but not what goes with it.
import ./endings { leads_home }
import ./music { Bar, Chord, home }
import ./tune { Tune }

// Where several chords suit a bar equally, the earliest of these is picked.
const plainest_first: List<Chord> = [:c, :g, :f, :g7, :a_minor, :d_minor, :e_minor]

// A bar with no notes keeps its chord.
pub fn harmonize(edit tune: Tune) {
  last = tune.last_index()
  for index in 0..last {
    bar = tune.bars[index]
    if bar.first_note() is none { continue }
    best = plainest_first.min_by(chord => awkwardness(bar, chord, index == last - 1))
    tune.set_chord(index, best else home)
  }
}

// The first note matters most. Then the last bar but one should lead home, so that there's an
// ending to put off, and then as few notes as possible should be outside the chord.
fn awkwardness(bar: Bar, chord: Chord, should_lead_home: Bool) -> (Bool, Bool, Int) {
  is_outside = bar.notes.filter_map(note => note).map(pitch => not chord.holds(pitch))
  (is_outside[0], should_lead_home and not leads_home(chord), is_outside.count(it => it))
}
