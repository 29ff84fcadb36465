// The terms that the claims in score.stet are written in, and the lemmas that prove them.
import ./detours { Detour, Token, opening_fits }
import ./music { Bar }
import ./plan { Plan, most_tokens }
import ./score { Played, most_delays }
import ./tune { Tune }

// The score starts with no delays, and each bar follows from the one before it.
pub spec fn flows(score: [Played]) -> Bool {
  (score.is_empty() or score[0].delays == 0 and not score[0].opens_detour())
    and every i in 1..score.size { follows(score[i - 1], score[i]) }
}

spec fn follows(before: Played, next: Played) -> Bool {
  if next.opens_detour() {
    opening_fits(before.bar.chord, next.bar) and next.delays == before.delays + 1
  } else {
    next.delays == before.delays
  }
}

pub spec fn lullaby_in(score: [Played]) -> [Bar] {
  score.filter(it => it.part is :lullaby(_)).map(it => it.bar)
}

// How many detours are heard that cost this kind of token.
pub spec fn spent_in(score: [Played], token: Token) -> Int {
  score.count(it => it.part is :detour(detour, 0) and detour.token() == token)
}

// The score has stopped on the chord that leads to this ending.
pub spec fn is_about_to_end(score: [Played], tune: Tune, ending: Int) -> Bool {
  score.size > 0
    and 0 < ending < tune.bars.size
    and score[score.size - 1].bar.chord == tune.bars[ending - 1].chord
}

pub proof fn one_more_ending(all: [Detour], index: Int) {
  spec before = all.filter(it => it.ending < index)
  spec here = all.filter(it => it.ending == index)
  spec after = all.filter(it => it.ending < index + 1)
  claim after.size == before.size + here.size
  claim after.sum(it => it.length()) == before.sum(it => it.length()) + here.sum(it => it.length())
  claim every token: Token {
    after.count(it => it.token() == token)
      == before.count(it => it.token() == token) + here.count(it => it.token() == token)
  }
}

pub proof fn detours_are_few(plan: Plan) {
  claim plan.detours.size <= most_delays

  each_costs_a_token(plan.detours)
}

proof fn each_costs_a_token(all: [Detour]) {
  claim all.size
    == all.count(it => it.token() == :water)
      + all.count(it => it.token() == :story)
      + all.count(it => it.token() == :bear)
}

pub proof fn delays_only_grow(score: [Played]) {
  require flows(score)
  claim every played in score { 0 <= played.delays <= score[score.size - 1].delays }

  if score.size > 1 { delays_only_grow(score[..score.size - 1]) }
}
