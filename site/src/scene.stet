// How the bedroom looks at some point in the lullaby.
import ./detours { Token }
import ./score { Played }

pub type Mood = wide_awake | listening | asking(Token) | asleep

// `lamp` is as bright as the lullaby is loud, and `progress` is how much of the way to bedtime has
// gone by. Both are percentages. `fetched` has the tokens that have been spent so far.
pub data Scene {
  mood: Mood = :wide_awake,
  lamp: Int = 100,
  progress: Int = 0,
  fetched: List<Token> = [],
}

pub fn scene_at(score: [Played], at: Int) -> Scene {
  played = score[at]
  mood: Mood = match played.part {
    :detour(detour, _) => :asking(detour.token())
    else => if at == score.size - 1 { :asleep } else { :listening }
  }

  fetched = score[..at + 1].filter_map(it => if it.part is :detour(detour, 0) {
    some(detour.token())
  } else {
    none
  })

  Scene { mood, lamp: played.loudness(), progress: 100 * at / (score.size - 1), fetched }
}

pub fn Scene.count(self, token: Token) -> Int { @fetched.count(it => it == token) }

pub fn Scene.speech(self) -> Str? {
  match @mood {
    :wide_awake => "I'm not even tired."
    :asking(token) => plea(token, @count(token))
    else => none
  }
}

// The excuses get thinner each time.
table plea(token: Token, time: Int) -> Str {
  :water | 1 => "Wait! I'm thirsty."
  :water | 2 => "Not that cup. The other cup."
  :water | 3 => "This water is too wet."
  :water | _ => "Now my feet are thirsty."
  :story | 1 => "Just one more story?"
  :story | 2 => "You skipped a page!"
  :story | 3 => "Again, but with the voices."
  :story | _ => "Only the end bit. Promise."
  :bear  | 1 => "Wheeere's Beeear?"
  :bear  | 2 => "Nooo, my ooother bear."
  :bear  | 3 => "Bear neeeds his friend."
  :bear  | _ => "Let's cooount the bears."
}
