import ./helpers { tune_of }
import ./notation { write_bars }

const waltz = "Am:EAc,Dm:A-F,G7:GFD,C:C-E"

fn played(text: Str, way: Way) -> Text {
  tune = tune_of(text)
  write_bars(Detour { ending: tune.last_index(), way }.bars(tune))
}

fn ways_that_fit(text: Str) -> List<Way> { offers(tune_of(text)).map(detour => detour.way) }

fn surprises(text: Str) -> List<Text> {
  ways_that_fit(text)
    .filter_map(way => if way is :surprise(chord) { Text(chord.label) } else { none })
}

test "water sings the note that was due over a surprise chord, and approaches again" {
  expect played(waltz, :surprise(:a_flat)) == "A♭:C--,G7:GFD"
}

test "a story repeats the approach" {
  expect played(waltz, :repeat(1)) == "G7:GFD"
  expect played(waltz, :repeat(3)) == "Am:EAc,Dm:A-F,G7:GFD"
}

test "the bear stretches the last phrase to twice its length" {
  expect played(waltz, :stretch(2)) == "Dm:A--,Dm:-F-,G7:G-F,G7:-D-"
  expect played("G:GFED,C:C---", :stretch(1)) == "G:G-F-,G:E-D-"
}

test "a surprise chord has to hold the note that was due" {
  expect surprises("G:D-,C:C-") == ["A♭", "Am", "F"]
  expect surprises("G:D-,C:E-") == ["Am", "Em"]
  expect surprises("G:D-,C:G-") == ["Em", "E♭"]
  expect surprises("G:D-,C:DC") == []
}

test "a surprise chord has to follow from the chord before, and differ from it" {
  expect surprises("F:A-,C:C-") == ["A♭", "Am", "Fm"]
  expect surprises("G7:D-,C:G-") == []
}

test "a detour can go back to Em from G, but not from G7 or F" {
  expect ways_that_fit("Em:E-,G:D-,C:DC") == [:repeat(1), :repeat(2), :stretch(1), :stretch(2)]
  expect ways_that_fit("Em:E-,G7:D-,C:DC") == [:repeat(1), :stretch(1)]
  expect ways_that_fit("Em:E-,F:A-,C:DC") == [:repeat(1), :stretch(1)]
}

test "a detour can't go back to the home chord, to a note that clashes, or to before the start" {
  found = ways_that_fit("F:F-,C:EE,G:E-,C:DC")
  expect found == [:repeat(3), :stretch(3)]
}

test "a stretch can't hide a clash by pushing its first note into the next bar" {
  expect ways_that_fit("G:-E,C:DC") == []
}
