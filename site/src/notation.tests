import ./helpers { Sketch, tune_of }

test "a tune reads back as it was written" (sketch: Sketch) {
  tune = sketch.tune()
  expect read_tune(write_bars(tune.bars)) == tune
}

test "letters stand for notes, and dashes for gaps" {
  tune = tune_of("G7:g-d,C:C--")
  expect tune.meter == :three
  expect tune.bars[0] == Bar { chord: :g7, notes: [Pitch.low_g, none, Pitch.high_d] }
}

test "text that isn't a lullaby is refused" {
  for text in ["", "C:C-", "C:C-,G:D-", "G:D--,C:C-", "G:DDDDD,C:C----", "H:D-,C:C-", "G:X-,C:C-"] {
    expect read_tune(text) is none
  }

  expect read_tune("G:D-,".repeat(31) + "C:C-") is not none
  expect read_tune("G:D-,".repeat(32) + "C:C-") is none
}
