import ./helpers { Sketch, tune_of }
import ./notation { write_bars }

fn harmonized(text: Str) -> Text {
  var tune = tune_of(text)
  harmonize(edit tune)
  write_bars(tune.bars)
}

test "Twinkle gets the chords that everyone plays" {
  expect harmonized("Em:CC,Em:GG,Em:AA,Em:G-,Em:FF,Em:EE,Em:DD,C:C-")
    == "C:CC,C:GG,F:AA,C:G-,F:FF,C:EE,G:DD,C:C-"
}

test "the last bar but one leads home if it can, and an empty bar is left alone" {
  expect harmonized("Dm:--,C:GG,C:GG,C:C-") == "Dm:--,C:GG,G:GG,C:C-"
}

test "the melody is untouched, and no chord that's suggested clashes with it" (sketch: Sketch) {
  var tune = sketch.tune()
  harmonize(edit tune)
  expect tune.bars.map(bar => bar.notes) == sketch.tune().bars.map(bar => bar.notes)
  expect tune.bars.all(bar => bar.is_in_tune())
}
