fn letters_in(chord: Chord) -> Text {
  Pitch.all.filter(pitch => chord.holds(pitch)).map(pitch => "{pitch.letter}").join("")
}

test "each chord holds the notes that a musician would spell it with" {
  expect letters_in(:c) == "gCEGce"
  expect letters_in(:d_minor) == "aDFAd"
  expect letters_in(:e_minor) == "gbEGBe"
  expect letters_in(:f) == "aCFAc"
  expect letters_in(:g) == "gbDGBd"
  expect letters_in(:g7) == "gbDFGBd"
  expect letters_in(:a_minor) == "aCEAce"
  expect letters_in(:f_minor) == "CFc"
  expect letters_in(:a_flat) == "Cc"
  expect letters_in(:e_flat) == "gG"
}

test "only a bar's first note has to be in its chord" {
  expect Bar { chord: :c, notes: [none, Pitch.e, Pitch.f] }.is_in_tune()
  expect not Bar { chord: :c, notes: [none, Pitch.f, Pitch.e] }.is_in_tune()
  expect Bar.empty(:g7, 3).is_in_tune()
}

test "the melody's notes climb the scale from the G below middle C" {
  expect Pitch.all.map(pitch => pitch.key - 60) == [-5, -3, -1, 0, 2, 4, 5, 7, 9, 11, 12, 14, 16]
}
