// The ways of stalling, and where each of them fits.
import ./endings { is_ending, leads_home }
import ./music { Bar, Chord, Pitch, home, is_spelled_with }
import ./tune { Tune }

pub type Token = water | story | bear

// How many bars a detour goes back.
pub type Span = Int where 1 <= it <= 4

// A surprise sings the note that was due over an unexpected chord, and then approaches home again.
// A repeat goes back and sings the approach once more, and a stretch does that at half speed.
pub type Way = surprise(Chord) | repeat(Span) | stretch(Span)

// Every way of stalling. Where several surprises fit, the earlier one is preferred.
pub const ways: List<Way> = [
  :surprise(:a_flat), :surprise(:a_minor), :surprise(:f_minor), :surprise(:f), :surprise(:e_minor),
  :surprise(:e_flat), :repeat(1), :repeat(2), :repeat(3), :repeat(4), :stretch(1), :stretch(2),
  :stretch(3),
]

// None is left out, or a token could be handed back that had a use.
claim every way: Way { ways.has(way) == is_on_offer(way) }

pub spec fn is_on_offer(way: Way) -> Bool {
  match way {
    :surprise(chord) => chord is :e_minor | :f | :a_minor | :f_minor | :a_flat | :e_flat
    :repeat(_) => true
    :stretch(span) => span <= 3
  }
}

pub table token_for(way: Way) -> Token {
  :surprise(_) => :water
  :repeat(_)   => :story
  :stretch(_)  => :bear
}

// A detour is played just before the bar of the tune whose index is `ending`.
pub data Detour { ending: Int, way: Way }

pub fn Detour.token(self) -> Token {
  claim (result == :water) == (@way is :surprise(_)) and (result == :story) == (@way is :repeat(_))

  token_for(@way)
}

pub fn Detour.length(self) -> Int {
  match @way {
    :surprise(_) => 2
    :repeat(span) => span
    :stretch(span) => 2 * span
  }
}

// Whether the tune is about to end there, and has as many bars before it as the detour goes back.
pub fn Detour.is_at_an_ending(self, tune: Tune) -> Bool {
  is_ending(tune, @ending) and match @way {
    :surprise(_) => true
    :repeat(span) | :stretch(span) => span <= @ending
  }
}

pub fn Detour.bars(self, tune: Tune) -> List<Bar> {
  require @is_at_an_ending(tune)
  claim result.size == @length()
  claim every bar in result { bar.notes.size == tune.meter.beats }

  claim match @way {
    :surprise(chord) => is_surprise(result, chord, tune.bars[@ending], tune.bars[@ending - 1])
    :repeat(span) => result == tune.bars[@ending - span..@ending]
    :stretch(span) => is_half_speed(result, tune.bars[@ending - span..@ending], tune.meter.beats)
  }

  // It stops where it began, one step from home, so that another detour can stall it in turn.
  claim result[result.size - 1].chord == tune.bars[@ending - 1].chord

  match @way {
    :surprise(chord) => [surprising(tune.bars[@ending], chord), tune.bars[@ending - 1]]
    :repeat(span) => List.filled_by(span, step => tune.bars[@ending - span + step])
    :stretch(span) =>
      List.filled_by(2 * span, step => slowed(tune.bars[@ending - span + step / 2], step % 2))
  }
}

// The note that was due is held for a bar over the chord, and then the approach is sung again.
spec fn is_surprise(bars: [Bar], chord: Chord, due: Bar, approach: Bar) -> Bool {
  bars.size == 2
    and bars[0].chord == chord
    and bars[1] == approach
    and every beat, note in bars[0].notes {
      note == if beat == 0 { due.first_note() } else { none }
    }
}

// Each bar becomes two with its chord, in which each beat comes twice as late and has a gap after
// it.
spec fn is_half_speed(slow: [Bar], phrase: [Bar], beats: Int) -> Bool {
  slow.size == 2 * phrase.size and every at, bar in phrase {
    slow[2 * at].chord == bar.chord
      and slow[2 * at + 1].chord == bar.chord
      and every beat in 0..beats {
        (slow[2 * at].notes + slow[2 * at + 1].notes)[2 * beat] == bar.notes[beat]
          and (slow[2 * at].notes + slow[2 * at + 1].notes)[2 * beat + 1] is none
      }
  }
}

// The bar's first note alone, over another chord.
fn surprising(due: Bar, chord: Chord) -> Bar {
  note = due.first_note()
  Bar { chord, notes: List.filled_by(due.notes.size, beat => if beat == 0 { note } else { none }) }
}

// At half speed a bar fills two. This gives the first of them if `half` is 0, and the second if
// it's 1.
fn slowed(bar: Bar, half: Int) -> Bar {
  require 0 <= half <= 1

  beats = bar.notes.size
  notes = List.filled_by(beats, beat => {
    slow_beat = half * beats + beat
    if slow_beat % 2 == 0 { bar.notes[slow_beat / 2] } else { none }
  })

  Bar { chord: bar.chord, notes }
}

// The chords that a detour can open with, after the one that was leading home.
pub table can_follow(before: Chord, opening: Chord) -> Bool {
  :g or :g7 or :f | :a_minor or :a_flat or :d_minor or :f or :g or :g7 => true
  :g              | :e_minor or :e_flat => true
  :f              | :f_minor            => true
  _               | _                   => false
}

// These are all the pairs, as README.md lists them.
claim every before: Chord, opening: Chord {
  can_follow(before, opening) == match before {
    :g => opening is :d_minor | :e_minor | :f | :g | :g7 | :a_minor | :a_flat | :e_flat
    :g7 => opening is :d_minor | :f | :g | :g7 | :a_minor | :a_flat
    :f => opening is :d_minor | :f | :g | :g7 | :a_minor | :a_flat | :f_minor
    else => false
  }
}

// A detour that opened on the home chord would end the song that it's meant to prolong.
claim every before: Chord { not can_follow(before, home) }
claim every before: Chord, opening: Chord { leads_home(before) or not can_follow(before, opening) }

// An opening chord fits if it can follow the chord before it, and holds the note that's sung over
// it.
pub fn opening_fits(before: Chord, opening: Bar) -> Bool {
  can_follow(before, opening.chord) and opening.is_in_tune()
}

// The same rule as `fits`, read from the tune alone, without working out the detour's bars.
spec fn belongs(detour: Detour, tune: Tune) -> Bool {
  if not is_ending(tune, detour.ending) { return false }
  before = tune.bars[detour.ending - 1].chord

  match detour.way {
    :surprise(chord) => chord != before
      and can_follow(before, chord)
      and if tune.bars[detour.ending].first_note() is some(due) {
        is_spelled_with(chord, due)
      } else {
        true
      }
    :repeat(span) | :stretch(span) => span <= detour.ending
      and can_follow(before, tune.bars[detour.ending - span].chord)
      and tune.bars[detour.ending - span].is_in_tune()
  }
}

pub fn Detour.fits(self, tune: Tune) -> Bool {
  claim result == belongs(self, tune)

  if not @is_at_an_ending(tune) { return false }
  before = tune.bars[@ending - 1].chord

  opening_fits(before, @bars(tune)[0]) and match @way {
    // The chord that's already playing is no surprise.
    :surprise(chord) => chord != before
    :repeat(_) => true
    // The opening chord lasts two bars, and its first note may not come until the second.
    :stretch(span) => tune.bars[@ending - span].is_in_tune()
  }
}

// Every detour that fits the tune.
pub fn offers(tune: Tune) -> List<Detour> {
  claim every detour in result { detour.fits(tune) and ways.has(detour.way) }
  claim every ending: Int {
    every way in ways {
      if Detour { ending, way }.fits(tune) { result.has(Detour { ending, way }) }
    }
  }

  var found = List<Detour>()
  for ending in 0..tune.bars.size {
    invariant every earlier in 0..ending {
      every way in ways {
        if Detour { ending: earlier, way }.fits(tune) { found.has(Detour { ending: earlier, way }) }
      }
    }

    found.append(offers_at(tune, ending))
  }

  found
}

fn offers_at(tune: Tune, ending: Int) -> List<Detour> {
  claim every detour in result { detour.fits(tune) and ways.has(detour.way) }
  claim every way in ways {
    if Detour { ending, way }.fits(tune) { result.has(Detour { ending, way }) }
  }

  ways.map(way => Detour { ending, way }).filter(detour => detour.fits(tune))
}
