// The terms that the claims in score.stet are written in, and the lemmas that prove them.
import ./detours { Detour, Token, can_follow }
import ./music { Bar, home }
import ./plan { Plan, most_tokens }
import ./score { Part, Played, most_delays }
import ./tune { Tune }

// The score starts with no delays, and each bar follows from the one before it.
pub spec fn flows(score: [Played]) -> Bool {
  (score.is_empty() or score[0].delays == 0 and not score[0].opens_detour())
    and every i in 1..score.size { follows(score[i - 1], score[i]) }
}

spec fn follows(before: Played, next: Played) -> Bool {
  if next.opens_detour() {
    can_follow(before.bar.chord, next.bar.chord)
      and next.bar.is_in_tune()
      and next.delays == before.delays + 1
  } else {
    next.delays == before.delays
  }
}

// The bar has the chord and the notes of the part that it's labeled with.
pub spec fn is_what_it_says(played: Played, tune: Tune) -> Bool {
  played.bar.notes.size == tune.meter.beats and match played.part {
    :rocking => played.bar.chord == home and every note in played.bar.notes { note is none }
    :verse(_, index) | :lullaby(index) =>
      0 <= index < tune.bars.size and played.bar == tune.bars[index]
    :detour(detour, step) =>
      detour.fits(tune) and 0 <= step < detour.length() and played.bar == detour.bars(tune)[step]
    :waiting(until) => until == tune.bars.size - 1
      and played.bar.chord == tune.bars[until - 1].chord
      and every note in played.bar.notes { note is none }
  }
}

// The score begins with less rocking than the tune is long, and then verses take all the other
// spare bars. Each is the whole tune, note for note and at full volume.
pub spec fn has_whole_verses(score: [Played], plan: Plan) -> Bool {
  (rocking, length) = (plan.rocking_bars(), plan.tune.bars.size)
  0 <= rocking < length
    and rocking + plan.verses() * length == plan.spare_bars() <= score.size
    and (every at in 0..rocking { score[at].part == :rocking })
    and every number in 1..=plan.verses() {
      is_verse_at(score, rocking + (number - 1) * length, plan.tune, number)
    }
}

pub spec fn is_verse_at(score: [Played], start: Int, tune: Tune, number: Int) -> Bool {
  0 <= start <= score.size - tune.bars.size and every index, bar in tune.bars {
    played = score[start + index]
    played.bar == bar and played.part == :verse(number, index) and played.delays == 0
  }
}

pub spec fn runs_in_order(score: [Played]) -> Bool {
  (score.is_empty() or may_come_after(:rocking, score[0].part))
    and every i in 1..score.size { may_come_after(score[i - 1].part, score[i].part) }
}

// Once a detour has begun, nothing cuts in. It begins only when its ending is due, and leaves that
// ending still due.
spec fn may_come_after(before: Part, next: Part) -> Bool {
  match next {
    :rocking => before == :rocking
    :verse(_, _) => before is :rocking | :verse(_, _)
    :lullaby(index) | :waiting(index) => leads_to(before, index)
    :detour(detour, 0) => leads_to(before, detour.ending)
    :detour(detour, step) =>
      before is :detour(same, earlier) and same == detour and earlier + 1 == step
  }
}

// Whether the tune's bar of this index would be next, if nothing stalled it.
spec fn leads_to(part: Part, index: Int) -> Bool {
  match part {
    :rocking | :verse(_, _) => index == 0
    :lullaby(sung) => index == sung + 1
    :detour(detour, step) => index == detour.ending and step == detour.length() - 1
    :waiting(until) => index == until
  }
}

pub spec fn is_due(score: [Played], index: Int) -> Bool {
  if score.is_empty() { index == 0 } else { leads_to(score[score.size - 1].part, index) }
}

pub spec fn times_heard(score: [Played], detour: Detour) -> Int {
  score.count(it => it.part == :detour(detour, 0))
}

pub spec fn lullaby_in(score: [Played]) -> [Bar] {
  score.filter(it => it.part is :lullaby(_)).map(it => it.bar)
}

// How many detours are heard that cost this kind of token.
pub spec fn spent_in(score: [Played], token: Token) -> Int {
  score.count(it => it.part is :detour(detour, 0) and detour.token() == token)
}

// The score has stopped on the chord that leads to this ending.
pub spec fn is_about_to_end(score: [Played], tune: Tune, ending: Int) -> Bool {
  score.size > 0
    and 0 < ending < tune.bars.size
    and score[score.size - 1].bar.chord == tune.bars[ending - 1].chord
}

pub proof fn one_more_ending(all: [Detour], index: Int) {
  spec before = all.filter(it => it.ending < index)
  spec here = all.filter(it => it.ending == index)
  spec after = all.filter(it => it.ending < index + 1)
  claim after.size == before.size + here.size
  claim every detour: Detour {
    after.count(it => it == detour)
      == before.count(it => it == detour) + here.count(it => it == detour)
  }

  claim after.sum(it => it.length()) == before.sum(it => it.length()) + here.sum(it => it.length())
  claim every token: Token {
    after.count(it => it.token() == token)
      == before.count(it => it.token() == token) + here.count(it => it.token() == token)
  }
}

pub proof fn detours_are_few(plan: Plan) {
  claim plan.detours.size <= most_delays

  each_costs_a_token(plan.detours)
}

proof fn each_costs_a_token(all: [Detour]) {
  claim all.size
    == all.count(it => it.token() == :water)
      + all.count(it => it.token() == :story)
      + all.count(it => it.token() == :bear)
}

pub proof fn delays_only_grow(score: [Played]) {
  require flows(score)
  claim every played in score {
    0 <= played.delays <= score[score.size - 1].delays < score.size
  }

  if score.size > 1 { delays_only_grow(score[..score.size - 1]) }
}
