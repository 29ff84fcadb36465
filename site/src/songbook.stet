// Tunes to start from, each with a bedtime and a tempo that suit it.
import ./evening { Evening, Tempo }
import ./notation
import ./plan { Bedtime, Tokens }

const just_one_more = "C:E-G,F:A-c,G7:BGF,C:E--,Am:EAc,Dm:A-F,G7:GFD,C:C--"

const twinkle_verse = "C:CC,C:GG,F:AA,C:G-,F:FF,C:EE,G:DD,C:C-"
const up_above = "C:GG,F:FF,C:EE,G:D-"
const little_star = "{twinkle_verse},{up_above},{up_above},{twinkle_verse}"

const wiegenlied = "C:----EE,C:G--EE-,C:G---EG,C:c-B--A,G7:A-G-DE,G7:F-D-DE,G7:F---DF,G7:BAG-B-,"
  + "C:c---CC,F:c---AF,C:G---EC,G7:F-G-A-,C:G---CC,F:c---AF,C:G---EC,G7:F-E-D-,C:C-----"

const chords_only = "C:----,Am:----,F:----,G:----,C:----,Dm:----,G7:----,C:----"

pub table Song | title: Str         | written: Str  | bedtime: Bedtime | tempo: Tempo {
  own          | "Just One More"    | just_one_more | 22               | 100
  twinkle      | "Twinkle, Twinkle" | little_star   | 38               | 96
  brahms       | "Brahms's Lullaby" | wiegenlied    | 30               | 92
  blank        | "A blank strip"    | chords_only   | 20               | 100
}

pub const usual_tokens = Tokens { water: 2, story: 2, bear: 1 }

pub fn Song.evening(self, tokens: Tokens) -> Evening {
  tune = notation.read_tune(@written) else panic("the songbook's tunes are well written")
  Evening { tune, tokens, bedtime: @bedtime, tempo: @tempo }
}

// Whether opening one evening in place of another would take away anything that the parent chose.
// A song that they haven't changed can always be picked again.
pub fn loses_work(current: Evening, opened: Evening) -> Bool {
  current != opened and not Song.all.any(song => {
    current == song.evening(usual_tokens) or current == song.evening(opened.tokens)
  })
}
