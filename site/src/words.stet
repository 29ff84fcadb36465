// What the page calls things.
import ./detours { Token }
import ./plan { Refusal }

pub table name_of(token: Token) -> Str {
  :water => "Water"
  :story => "Story"
  :bear  => "Bear"
}

pub table effect_of(token: Token) -> Str {
  :water => "a surprise chord"
  :story => "the approach again"
  :bear  => "the last phrase, stretched"
}

pub table excuse_for(token: Token) -> Str {
  :water => "A sip of water"
  :story => "Another story"
  :bear  => "A missing bear"
}

pub table reason_for(refusal: Refusal) -> Str {
  :no_ending      => "the tune is never about to end"
  :no_chord_fits  => "no opening chord fits"
  :every_way_used => "every way that fits is taken"
  :no_time        => "no time before bed"
}
