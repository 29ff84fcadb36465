// What the page calls things.
import ./detours { Token, Way }
import ./nesting { Kind }
import ./plan { Refusal }
import ./score { Played }

pub table name_of(token: Token) -> Str {
  :water => "Water"
  :story => "Story"
  :bear  => "Bear"
}

pub fn name_of_box(kind: Kind) -> Text {
  match kind {
    :rocking => "Rocking"
    :verse(number) => "Verse {number}"
    :lullaby => "The lullaby"
    :detour(token) => name_of(token)
    :waiting => "Waiting"
  }
}

pub table effect_of(token: Token) -> Str {
  :water => "a surprise chord"
  :story => "the approach again"
  :bear  => "the last phrase, stretched"
}

pub table excuse_for(token: Token) -> Str {
  :water => "A sip of water"
  :story => "Another story"
  :bear  => "A missing bear"
}

pub table reason_for(refusal: Refusal) -> Str {
  :no_ending      => "no ending to stall"
  :no_chord_fits  => "no chord fits"
  :every_way_used => "every way is used"
  :no_time        => "no time for it"
}

// What's going on in a bar, musically.
pub fn describe(played: Played, is_last: Bool) -> Text {
  match played.part {
    :rocking => "Rocking, with time to spare"
    :verse(number, _) => name_of_box(:verse(number))
    :waiting(_) => "Waiting"
    :lullaby(_) if is_last => "The home chord, at last"
    :lullaby(_) => "The lullaby, as it was written"
    :detour(detour, _) => match detour.way {
      :surprise(chord) => "Water: {chord.label} turns up where C was due"
      :repeat(span) => "Story: back {span.with_noun("bar", "bars")} for another approach"
      :stretch(span) => "Bear: {span.with_noun("bar", "bars")} stretched into {2 * span}"
    }
  }
}

// Sums up the ways in which one kind of token could be spent.
pub fn list_ways(token: Token, ways: [Way]) -> Text {
  choices = ways.map(way => match way {
    :surprise(chord) => Text(chord.label)
    :repeat(span) | :stretch(span) => "{span}"
  })

  [.., last] = choices else return "no opening chord fits"
  either = if choices.size == 1 {
    Text(last)
  } else {
    "{choices[..choices.size - 1].join(", ")} or {last}"
  }

  unit = if last == "1" { "bar" } else { "bars" }
  match token {
    :water => "surprise with {either}"
    :story => "repeat {either} {unit}"
    :bear => "stretch {either} {unit}"
  }
}
