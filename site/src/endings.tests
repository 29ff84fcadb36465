import ./helpers { tune_of }

fn endings_of(text: Str) -> List<Int> { find(tune_of(text)) }

test "G, G7 and F lead to an ending, and other chords don't" {
  expect endings_of("G:D-,C:C-,G7:D-,C:E-,F:A-,C:G-") == [1, 3, 5]
  expect endings_of("C:C-,C:C-,Dm:D-,C:C-,Am:A-,C:C-,Em:E-,C:C-") == []
}

test "the tune isn't ending where the melody carries on" {
  expect endings_of("G:D-,C:EE,G:D-,C:-E,G:D-,C:D-,G:D-,C:C-") == [7]
}

test "a pickup late in the bar doesn't hide an ending" {
  expect endings_of("G:D---,C:C--E,G:D---,C:C-E-,G:D---,C:C---") == [1, 5]
}

test "the last bar is an ending however busy it is" { expect endings_of("G:D--,C:EDC") == [1] }
