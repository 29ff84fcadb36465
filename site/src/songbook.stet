// Tunes to start from, each with a bedtime and a tempo that suit it.
import ./evening { Evening, Tempo }
import ./notation
import ./plan { Bedtime, Tokens }

const just_one_more = "C:E-G,F:A-c,G7:BGF,C:E--,Am:EAc,Dm:A-F,G7:GFD,C:C--"

pub table Song | title: Str      | written: Str  | bedtime: Bedtime | tempo: Tempo {
  own          | "Just One More" | just_one_more | 22               | 100
}

pub const usual_tokens = Tokens { water: 2, story: 2, bear: 1 }

pub fn Song.evening(self, tokens: Tokens) -> Evening {
  tune = notation.read_tune(@written) else panic("the songbook's tunes are well written")
  Evening { tune, tokens, bedtime: @bedtime, tempo: @tempo }
}
