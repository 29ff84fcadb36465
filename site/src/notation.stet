// A tune as a line of text, such as "G7:GFD,C:C--". Each bar is its chord, a colon, and then a
// note's letter or a dash for each beat.
import ./music { Bar, Pitch, everyday_chords }
import ./tune { Meter, Tune }

pub fn write_bars(bars: [Bar]) -> Text { bars.map(write_bar).join(",") }

fn write_bar(bar: Bar) -> Text {
  letters = bar.notes.map(note => "{note?.letter else '-'}")
  "{bar.chord.label}:{letters.join("")}"
}

pub fn read_tune(text: Str) -> Tune? {
  var bars = List<Bar>()
  for written in text.split(',') { bars.push(try read_bar(written)) }
  beats = (try bars.first()).notes.size
  Tune.of(try Meter.all.first_where(meter => meter.beats == beats), bars)
}

fn read_bar(text: Str) -> Bar? {
  (label, some(letters)) = text.cut(':') else return none
  chord = try everyday_chords.first_where(chord => chord.label == label)
  var notes = List<Pitch?>()
  for letter in letters.chars {
    note = Pitch.all.first_where(pitch => pitch.letter == letter)
    if note is none and letter != '-' { return none }
    notes.push(note)
  }

  Bar { chord, notes }
}
