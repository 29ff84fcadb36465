// Notes, chords and bars. Every lullaby is in the key of C, so C is the home chord.

// The notes that a melody can use, from low to high. `letter` stands for the note in a written
// tune, and `key` is its MIDI number.
pub table Pitch | label: Str | letter: Char | key: Int {
  low_g         | "low G"    | 'g'          | 55
  low_a         | "low A"    | 'a'          | 57
  low_b         | "low B"    | 'b'          | 59
  c             | "C"        | 'C'          | 60
  d             | "D"        | 'D'          | 62
  e             | "E"        | 'E'          | 64
  f             | "F"        | 'F'          | 65
  g             | "G"        | 'G'          | 67
  a             | "A"        | 'A'          | 69
  b             | "B"        | 'B'          | 71
  high_c        | "high C"   | 'c'          | 72
  high_d        | "high D"   | 'd'          | 74
  high_e        | "high E"   | 'e'          | 76
}

// `root` is in semitones above C, and the others are in semitones above the root. `top` is the
// seventh if the chord has one, and otherwise the octave.
pub table Chord | label: Str | root: Int | third: Int | top: Int {
  c             | "C"        | 0         | 4          | 12
  d_minor       | "Dm"       | 2         | 3          | 12
  e_minor       | "Em"       | 4         | 3          | 12
  f             | "F"        | 5         | 4          | 12
  g             | "G"        | 7         | 4          | 12
  g7            | "G7"       | 7         | 4          | 10
  a_minor       | "Am"       | 9         | 3          | 12
  f_minor       | "Fm"       | 5         | 3          | 12
  a_flat        | "A♭"       | 8         | 4          | 12
  e_flat        | "E♭"       | 3         | 4          | 12
}

pub const home = Chord.c
pub const fifth = 7
pub const octave = 12

// The chords that a parent picks from. The others are borrowed from C minor, and kept as surprises.
pub const everyday_chords: List<Chord> = [:c, :d_minor, :e_minor, :f, :g, :g7, :a_minor]

// Whether the pitch is one of the chord's own notes, in any octave.
pub fn Chord.holds(self, pitch: Pitch) -> Bool {
  claim result == is_spelled_with(self, pitch)

  above_root = (pitch.key - @root) % octave
  above_root == 0 or above_root == @third or above_root == fifth or above_root == @top
}

// The chords as a musician spells them. A melody has no flats, so those are left out.
pub spec fn is_spelled_with(chord: Chord, pitch: Pitch) -> Bool {
  match pitch {
    :c | :high_c => chord is :c | :f | :a_minor | :f_minor | :a_flat
    :d | :high_d => chord is :d_minor | :g | :g7
    :e | :high_e => chord is :c | :e_minor | :a_minor
    :f => chord is :d_minor | :f | :g7 | :f_minor
    :low_g | :g => chord is :c | :e_minor | :g | :g7 | :e_flat
    :low_a | :a => chord is :d_minor | :f | :a_minor
    :low_b | :b => chord is :e_minor | :g | :g7
  }
}

// A bar has one chord, and a note or a gap on each beat. As in a music box, a note rings on through
// the gaps after it.
pub data Bar { chord: Chord, notes: List<Pitch?> }

pub fn Bar.empty(chord: Chord, beats: Size) -> Bar {
  Bar { chord, notes: List<Pitch?>.filled(beats, none) }
}

pub fn Bar.first_note(self) -> Pitch? {
  claim (result is none) == (every note in @notes { note is none })
  claim every beat, note in @notes {
    if is_first_sung(self, beat) { result == note }
  }

  for note in @notes {
    if note is not none { return note }
  }

  none
}

// Whether the bar has a note on this beat, and none before it.
pub spec fn is_first_sung(bar: Bar, beat: Int) -> Bool {
  0 <= beat < bar.notes.size
    and bar.notes[beat] is not none
    and every earlier in 0..beat { bar.notes[earlier] is none }
}

// Whether the chord holds the first note that's sung over it. Later notes are free to pass by.
pub fn Bar.is_in_tune(self) -> Bool {
  claim result == every beat, note in @notes {
    if note is some(first) and is_first_sung(self, beat) { is_spelled_with(@chord, first) }
  }

  pitch = @first_note() else return true
  @chord.holds(pitch)
}
