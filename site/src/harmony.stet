// Suggests chords for a melody, for a parent who knows how it goes but not what goes with it.
import ./endings { leads_home }
import ./music { Bar, Chord, home }
import ./tune { Tune }

// Where several chords suit a bar equally, the earliest of these is picked.
const plainest_first: List<Chord> = [:c, :g, :f, :g7, :a_minor, :d_minor, :e_minor]

// A bar with no notes keeps its chord.
pub fn harmonize(edit tune: Tune) {
  last = tune.last_index()
  for index in 0..last {
    bar = copy tune.bars[index]
    if bar.first_note() is none { continue }
    best = plainest_first.min_by(chord => awkwardness(Bar { ..bar, chord }, index == last - 1))
    tune.set_chord(index, best else home)
  }
}

// The first note matters most. Then the last bar but one should lead home, so that there's an
// ending to put off, and then as few notes as possible should be outside the chord.
fn awkwardness(bar: Bar, should_lead_home: Bool) -> (Bool, Bool, Int) {
  outsiders = bar.notes.count(note => note is some(pitch) and not bar.chord.holds(pitch))
  (not bar.is_in_tune(), should_lead_home and not leads_home(bar.chord), outsiders)
}
