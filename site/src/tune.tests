import ./helpers { tune_of }
import ./notation { write_bars }

test "the last bar's chord can't be changed" {
  var tune = tune_of("G:D-,C:C-")
  tune.set_chord(0, :f)
  tune.set_chord(1, :f)
  expect write_bars(tune.bars) == "F:D-,C:C-"
}

test "a tune still ends at home when a bar is removed or added" {
  var tune = tune_of("F:A-,G:D-,C:C-")
  tune.remove_bar()
  expect write_bars(tune.bars) == "F:A-,C:D-"
  tune.remove_bar()
  tune.add_bar()
  expect write_bars(tune.bars) == "F:A-,C:D-,C:--"
  for _ in 0..40 { tune.add_bar() }
  expect tune.bars.size == 32
}

test "a new meter keeps the first beats of each bar" {
  var tune = tune_of("G:GFD,C:C--")
  tune.set_meter(:four)
  expect write_bars(tune.bars) == "G:GFD-,C:C---"
  tune.set_meter(:two)
  expect write_bars(tune.bars) == "G:GF,C:C-"
}
