// The lullaby as the parent wrote it.
import ./music { Bar, Chord, Pitch, home }

pub const fewest_bars = 2
pub const most_bars = 32

// In `six` the beats go by twice as fast, which suits a tune that has quick notes.
pub table Meter | beats: Size | label: Str {
  two           | 2           | "2"
  three         | 3           | "3"
  four          | 4           | "4"
  six           | 6           | "6 quick"
}

pub type Tune { pub readonly meter: Meter, pub readonly bars: List<Bar> }
  claim fewest_bars <= @bars.size <= most_bars
  claim every bar in @bars { bar.notes.size == @meter.beats }
  // A lullaby always ends at home.
  claim @bars[@bars.size - 1].chord == home

// Returns none unless the bars make a lullaby.
pub fn Tune.of(meter: Meter, take bars: List<Bar>) -> Tune? {
  claim if result is some(tune) { tune.meter == meter and tune.bars == old bars }

  // Every lullaby is accepted, or one that was saved might not open again.
  claim (result is not none)
    == (fewest_bars <= old bars.size <= most_bars
      and (old bars)[old bars.size - 1].chord == :c
      and every bar in old bars { bar.notes.size == meter.beats })

  if not (fewest_bars <= bars.size <= most_bars) { return none }
  if bars.any(bar => bar.notes.size != meter.beats) { return none }
  if bars[bars.size - 1].chord != home { return none }
  Tune { meter, bars }
}

pub fn Tune.last_index(self) -> Size { @bars.size - 1 }

pub fn Tune.set_note(edit self, index: Int, beat: Int, note: Pitch?) {
  claim @meter == old @meter and @bars.size == old @bars.size
  claim every at, bar in old @bars {
    @bars[at].chord == bar.chord and every place, was in bar.notes {
      @bars[at].notes[place] == if at == index and place == beat { note } else { was }
    }
  }

  @bars[index].notes[beat] = note
}

// The last bar keeps the home chord, whatever is asked for.
pub fn Tune.set_chord(edit self, index: Int, chord: Chord) {
  claim @meter == old @meter and @bars.size == old @bars.size
  claim every at, bar in old @bars {
    @bars[at].notes == bar.notes
      and @bars[at].chord == if at == index and at < @bars.size - 1 { chord } else { bar.chord }
  }

  if index != @last_index() { @bars[index].chord = chord }
}

pub fn Tune.add_bar(edit self) {
  claim @meter == old @meter and @bars.size == min(old @bars.size + 1, most_bars)
  claim @bars[..old @bars.size] == old @bars
  claim every bar in @bars[old @bars.size..] { bar.first_note() is none }

  if @bars.size < most_bars { @bars.push(Bar.empty(home, @meter.beats)) }
}

// Removes the last bar. The one before it then ends the tune, so it takes the home chord.
pub fn Tune.remove_bar(edit self) {
  claim @meter == old @meter and @bars.size == max(old @bars.size - 1, fewest_bars)
  claim every at, bar in @bars {
    bar.notes == (old @bars)[at].notes
      and (at == @bars.size - 1 or bar.chord == (old @bars)[at].chord)
  }

  if @bars.size == fewest_bars { return }
  last = @bars.size - 2
  @bars.truncate(last + 1)
  @bars[last].chord = home
}

// How many notes a change to this meter would drop.
pub fn Tune.notes_dropped_by(self, meter: Meter) -> Int {
  @bars.sum(bar => notes_past(bar, meter.beats))
}

fn notes_past(bar: Bar, beats: Size) -> Size {
  claim (result == 0) == every beat in beats..bar.notes.size { bar.notes[beat] is none }

  bar.notes[min(beats, bar.notes.size)..].count(note => note is not none)
}

// Each bar keeps as many of its first beats as there's room for.
pub fn Tune.set_meter(edit self, meter: Meter) {
  claim @meter == meter and @bars.size == old @bars.size
  claim every at, bar in old @bars {
    @bars[at].chord == bar.chord and every beat, note in @bars[at].notes {
      note == if beat < bar.notes.size { bar.notes[beat] } else { none }
    }
  }

  // Just as many notes go as the parent is told.
  claim notes_in(@bars) == notes_in(old @bars) - (old self).notes_dropped_by(meter)

  // If there's nothing to ask about, every note is still where it was.
  claim if (old self).notes_dropped_by(meter) == 0 {
    every at, bar in old @bars {
      every beat, note in bar.notes {
        note is none or (beat < meter.beats and @bars[at].notes[beat] == note)
      }
    }
  }

  @bars = @bars.map(bar => resized(bar, meter.beats))
  @meter = meter
  proof resizing_drops(old @bars, meter.beats)
}

fn resized(bar: Bar, beats: Size) -> Bar {
  Bar { chord: bar.chord, notes: List.filled_by(beats, beat => bar.notes.get(beat) else none) }
}

spec fn notes_on(beats: [Pitch?]) -> Int { beats.count(note => note is not none) }

spec fn notes_in(bars: [Bar]) -> Int { bars.sum(bar => notes_on(bar.notes)) }

proof fn resizing_drops(bars: [Bar], beats: Size) {
  require every bar in bars { resized(bar, beats) returns _ }
  claim notes_in(bars.map(bar => resized(bar, beats)))
    == notes_in(bars) - bars.sum(bar => notes_past(bar, beats))

  if bars.size > 0 {
    resizing_drops(bars[..bars.size - 1], beats)
    resizing_one_drops(bars[bars.size - 1], beats)
  }
}

proof fn resizing_one_drops(bar: Bar, beats: Size) {
  claim notes_on(resized(bar, beats).notes) == notes_on(bar.notes) - notes_past(bar, beats)

  kept = min(beats, bar.notes.size)
  after = resized(bar, beats).notes
  prove after == bar.notes[..kept] + after[kept..]
}
