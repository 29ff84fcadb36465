// What the page calls things.
import ./detours { Token }

pub table name_of(token: Token) -> Str {
  :water => "Water"
  :story => "Story"
  :bear  => "Bear"
}

pub table effect_of(token: Token) -> Str {
  :water => "a surprise chord"
  :story => "the approach again"
  :bear  => "the last phrase, stretched"
}
