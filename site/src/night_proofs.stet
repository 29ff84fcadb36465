// The terms that the claims in night.stet are written in, and the lemmas that prove them.
import ./detours { Detour, Token }
import ./score { Part, Played }
import ./score_proofs {
  flows, is_about_to_end, is_due, is_what_it_says, lullaby_in, runs_in_order, spent_in, times_heard,
}
import ./tune { Tune }

// A bar is free if it waits, and comes after both the sounding bar and the last detour.
pub spec fn is_free(score: [Played], bar: Int, sounding: Int) -> Bool {
  0 <= bar < score.size
    and score[bar].is_waiting()
    and bar > sounding
    and every later in bar..score.size { score[later].part is not :detour(_, _) }
}

pub spec fn is_well_made(score: [Played], tune: Tune) -> Bool {
  score.size > 0
    and score[score.size - 1].part == :lullaby(tune.last_index())
    and runs_in_order(score)
    and flows(score)
    and every played in score { is_what_it_says(played, tune) }
}

// Whether the detour may come just before this part.
pub spec fn is_place_for(part: Part, detour: Detour) -> Bool {
  part == :lullaby(detour.ending) or part == :waiting(detour.ending)
}

pub spec fn is_delayed(later: [Played], earlier: [Played]) -> Bool {
  later.size == earlier.size and every at, played in later {
    played.bar == earlier[at].bar
      and played.part == earlier[at].part
      and played.delays == earlier[at].delays + 1
  }
}

// The two have the same lullaby and detours, and as many spare bars.
pub spec fn has_same_music(one: [Played], other: [Played]) -> Bool {
  lullaby_in(one) == lullaby_in(other)
    and spare_in(one) == spare_in(other)
    and (every detour: Detour { times_heard(one, detour) == times_heard(other, detour) })
    and every token: Token { spent_in(one, token) == spent_in(other, token) }
}

pub spec fn spare_in(score: [Played]) -> Int { score.count(it => it.is_spare()) }

pub spec fn waiting_in(score: [Played]) -> Int { score.count(it => it.is_waiting()) }

spec fn sung_in(score: [Played]) -> Int { score.count(it => it.part is :lullaby(_)) }

// The index of the tune's next bar, once this part has begun.
spec fn next_sung(part: Part) -> Int {
  match part {
    :rocking | :verse(_, _) => 0
    :lullaby(index) => index + 1
    :detour(detour, _) => detour.ending
    :waiting(until) => until
  }
}

proof fn counts_up(score: [Played], at: Int) {
  require runs_in_order(score) and 0 <= at < score.size
  claim sung_in(score[..at + 1]) == next_sung(score[at].part)

  if at > 0 { counts_up(score, at - 1) }
}

proof fn never_goes_back(score: [Played], earlier: Int, later: Int) {
  require runs_in_order(score) and 0 <= earlier <= later < score.size
  claim next_sung(score[earlier].part) <= next_sung(score[later].part)
  claim if earlier < later and score[later].part is :lullaby(index) {
    next_sung(score[earlier].part) <= index
  }

  if earlier < later { never_goes_back(score, earlier, later - 1) }
}

// Rocking and verses never come after a bar of any other kind.
pub proof fn spare_bars_come_first(score: [Played], at: Int) {
  require runs_in_order(score) and 0 <= at < score.size and not score[at].is_spare()
  claim every later in at..score.size { not score[later].is_spare() }

  if at + 1 < score.size { spare_bars_come_first(score, at + 1) }
}

pub proof fn has_begun(score: [Played], at: Int) {
  require runs_in_order(score) and 0 <= at < score.size
  claim every bar, played in score {
    if played.part is :lullaby(index) { (index < sung_in(score[..at + 1])) == (bar <= at) }
  }

  counts_up(score, at)
  prove every bar in 0..score.size {
    if score[bar].part is :lullaby(index) { (index < next_sung(score[at].part)) == (bar <= at) }
  } by {
    never_goes_back(score, min(bar, at), max(bar, at))
  }
}

// No bar of the tune is skipped.
pub proof fn sung_in_order(score: [Played], index: Int) {
  require runs_in_order(score)
    and score.size > 0
    and 0 <= index < next_sung(score[score.size - 1].part)
  claim any played in score { played.part == :lullaby(index) }

  if score[score.size - 1].part != :lullaby(index) { sung_in_order(score[..score.size - 1], index) }
}

// Once the waiting has begun, only detours interrupt it before the last bar.
pub proof fn waits_to_the_end(score: [Played], tune: Tune) {
  require runs_in_order(score) and score.size > 0
  require score[score.size - 1].part == :lullaby(tune.last_index())
  require every played in score { is_what_it_says(played, tune) }
  claim every later in 0..score.size - 1 {
    every earlier in 0..later {
      if score[earlier].is_waiting() { score[later].part is :waiting(_) | :detour(_, _) }
    }
  }

  prove every later in 0..score.size - 1 {
    every earlier in 0..later {
      if score[earlier].is_waiting() { score[later].part is :waiting(_) | :detour(_, _) }
    }
  } by {
    never_goes_back(score, earlier, later)
  }
}

// Waiting adds no delay, so some of it can be taken out.
pub proof fn waiting_is_level(score: [Played], from: Int, to: Int) {
  require flows(score) and 0 < from <= to < score.size
  require every at in from..=to { not score[at].opens_detour() }
  claim score[to].delays == score[from - 1].delays

  if from < to { waiting_is_level(score, from, to - 1) }
}

pub proof fn adds_up(start: [Played], rest: [Played]) {
  claim lullaby_in(start + rest) == lullaby_in(start) + lullaby_in(rest)
  claim spare_in(start + rest) == spare_in(start) + spare_in(rest)
  claim waiting_in(start + rest) == waiting_in(start) + waiting_in(rest)
  claim every detour: Detour {
    times_heard(start + rest, detour) == times_heard(start, detour) + times_heard(rest, detour)
  }

  claim every token: Token {
    spent_in(start + rest, token) == spent_in(start, token) + spent_in(rest, token)
  }
}

pub proof fn waiting_is_no_music(start: [Played], waiting: [Played], rest: [Played]) {
  require every played in waiting { played.is_waiting() }
  claim has_same_music(start + rest, start + waiting + rest)
  claim waiting_in(start + rest) == waiting_in(start + waiting + rest) - waiting.size

  prove lullaby_in(waiting).is_empty()

  adds_up(start, waiting)
  adds_up(start + waiting, rest)
  adds_up(start, rest)
}

// Whatever comes before an ending, or before the waiting for it, stops one step from home.
pub proof fn stops_short_of_home(score: [Played], tune: Tune, place: Int, detour: Detour) {
  require is_well_made(score, tune) and detour.fits(tune) and 0 < place < score.size
  require is_place_for(score[place].part, detour)
  claim is_due(score[..place], detour.ending)
    and is_about_to_end(score[..place], tune, detour.ending)
  claim flows(score[..place]) and runs_in_order(score[..place])
}

// `start` ends with a detour, and `rest` is the end of the score that it was put into.
pub proof fn goes_on_softer(
  start: [Played],
  rest: [Played],
  score: [Played],
  tune: Tune,
  detour: Detour,
) {
  spec place = score.size - rest.size

  require is_well_made(score, tune) and 0 < place < score.size and is_delayed(rest, score[place..])
  require is_place_for(score[place].part, detour)
  require start.size > 0 and flows(start) and runs_in_order(start) and is_due(start, detour.ending)
  require start[start.size - 1].delays == score[place - 1].delays + 1
  require every played in start { is_what_it_says(played, tune) }

  claim is_well_made(start + rest, tune)

  prove every played in rest { is_what_it_says(played, tune) }
}
