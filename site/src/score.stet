// The expanded lullaby, bar by bar. The diagram and the sound are both made from this.
import ./detours { Detour, Token, opening_fits }
import ./music { Bar, home }
import ./plan { Plan, most_tokens }
import ./score_proofs {
  delays_only_grow, detours_are_few, flows, has_whole_verses, is_about_to_end, is_due, is_verse_at,
  is_what_it_says, lullaby_in, one_more_ending, runs_in_order, spent_in, times_heard,
}
import ./tune { Tune }

pub const most_delays = 3 * most_tokens

// What a bar belongs to. If the detours don't use up the time, rocking and verses fill the spare
// bars, and the lullaby starts that much later. Verses are numbered from 1. When the toddler
// presses, the bars that no detour has taken yet wait before the tune's last bar, whose index is
// `until`.
pub type Part =
  | rocking
  | verse(number: Int, index: Int)
  | lullaby(index: Int)
  | detour(Detour, step: Int)
  | waiting(until: Int)

// `delays` is the number of detours that have begun by this bar.
pub data Played { bar: Bar, part: Part, delays: Int }

pub fn Played.opens_detour(self) -> Bool { @part is :detour(_, 0) }

pub fn Played.is_waiting(self) -> Bool { @part is :waiting(_) }

pub fn Played.is_spare(self) -> Bool { @part is :rocking | :verse(_, _) }

pub fn expand(plan: Plan) -> List<Played> {
  claim never panics

  // The final home chord arrives exactly on the bedtime bar.
  claim result.size == plan.bedtime
  claim result[plan.bedtime - 1].part == :lullaby(plan.tune.last_index())
  claim result[plan.bedtime - 1].bar.chord == home

  // Removing all the detours leaves the original lullaby.
  claim without_detours(result).map(it => it.bar) == plan.tune.bars

  // Rocking and verses take just the spare bars, which come before the lullaby starts.
  claim every at, played in result { played.is_spare() == (at < plan.spare_bars()) }
  claim has_whole_verses(result, plan)
  claim every played in result { is_what_it_says(played, plan.tune) }

  // Each detour is played whole, just before the ending that it stalls.
  claim runs_in_order(result)

  // The detours that are heard are the plan's, once each.
  claim every detour: Detour {
    times_heard(result, detour) == plan.detours.count(it => it == detour)
  }

  // Each detour's opening chord fits the bar that's really heard before it, and adds one delay.
  claim flows(result)
  claim every played in result { 0 <= played.delays <= most_delays }

  // It starts at full volume, gets softer wherever a detour begins, and changes nowhere else.
  claim result[0].loudness() == 100
  claim every at in 1..result.size {
    if result[at].opens_detour() {
      result[at].loudness() < result[at - 1].loudness()
    } else {
      result[at].loudness() == result[at - 1].loudness()
    }
  }

  // Every token is either heard or unspent, and so handed back.
  claim every token: Token {
    spent_in(result, token) + plan.unspent(token) == plan.tokens.count(token)
  }

  var score = rocking_and_verses(plan)
  spec opening = score
  for index, bar in plan.tune.bars {
    spec done = plan.detours.filter(it => it.ending < index)

    invariant score.size == plan.spare_bars() + index + done.sum(it => it.length())
    invariant score[..plan.spare_bars()] == opening
    invariant index == 0 or score[score.size - 1].part == :lullaby(index - 1)
    invariant index == 0 or score[score.size - 1].bar == plan.tune.bars[index - 1]
    invariant lullaby_in(score) == plan.tune.bars[..index]
    invariant flows(score) and delays_in(score) == done.size
    invariant runs_in_order(score) and is_due(score, index)
    invariant every at, played in score { played.is_spare() == (at < plan.spare_bars()) }
    invariant every played in score { is_what_it_says(played, plan.tune) }
    invariant every detour: Detour { times_heard(score, detour) == done.count(it => it == detour) }
    invariant every token: Token {
      spent_in(score, token) == done.count(it => it.token() == token)
    }

    proof one_more_ending(plan.detours, index)
    add_detours(edit score, plan.tune, plan.detours.filter(it => it.ending == index), index)
    score.push(Played { bar, part: :lullaby(index), delays: delays_in(score) })
  }

  prove plan.detours.filter(it => it.ending < plan.tune.bars.size) == plan.detours
  proof detours_are_few(plan)
  proof delays_only_grow(score)
  score
}

// What's played in the spare bars.
pub fn rocking_and_verses(plan: Plan) -> List<Played> {
  claim never panics
  claim result.size == plan.spare_bars() and has_whole_verses(result, plan)
  claim every played in result {
    played.is_spare() and played.delays == 0 and is_what_it_says(played, plan.tune)
  }

  claim runs_in_order(result)

  rocking = Played { bar: Bar.empty(home, plan.tune.meter.beats), part: :rocking, delays: 0 }
  var score = List.filled(plan.rocking_bars(), rocking)
  bars = plan.tune.bars
  for number in 1..=plan.verses() {
    invariant score.size == plan.rocking_bars() + (number - 1) * bars.size
    invariant every at, played in score { (played.part == :rocking) == (at < plan.rocking_bars()) }
    invariant every played in score {
      played.is_spare() and played.delays == 0 and is_what_it_says(played, plan.tune)
    }

    invariant every sung in 1..number {
      is_verse_at(score, plan.rocking_bars() + (sung - 1) * bars.size, plan.tune, sung)
    }

    score.append(List.filled_by(bars.size, index => Played {
      bar: bars[index],
      part: :verse(number, index),
      delays: 0,
    }))
  }

  score
}

// Adds the detours that stall one ending. Each interrupts the return home of the one before it.
fn add_detours(edit score: List<Played>, tune: Tune, stalls: [Detour], ending: Int) {
  proved require every detour in stalls { detour.ending == ending and detour.fits(tune) }
  proved require flows(score) and (stalls.is_empty() or is_about_to_end(score, tune, ending))
  proved require runs_in_order(score) and is_due(score, ending)
  claim score.size == old score.size + stalls.sum(it => it.length())
  claim score[..old score.size] == old score
  claim every played in score[old score.size..] {
    not played.is_spare() and is_what_it_says(played, tune)
  }

  claim runs_in_order(score) and is_due(score, ending)
  claim every detour: Detour {
    times_heard(score, detour) == times_heard(old score, detour) + stalls.count(it => it == detour)
  }

  claim lullaby_in(score) == lullaby_in(old score)
  claim flows(score) and delays_in(score) == delays_in(old score) + stalls.size
  claim every token: Token {
    spent_in(score, token) == spent_in(old score, token) + stalls.count(it => it.token() == token)
  }

  for at, detour in stalls {
    invariant stalls.is_empty() or is_about_to_end(score, tune, ending)

    invariant every token: Token {
      spent_in(score, token)
        == spent_in(old score, token) + stalls[..at].count(it => it.token() == token)
    }

    add_detour(edit score, detour, detour.bars(tune))
  }
}

pub fn add_detour(edit score: List<Played>, detour: Detour, bars: [Bar]) {
  proved require flows(score) and score.size > 0 and bars.size > 0
  proved require opening_fits(score[score.size - 1].bar.chord, bars[0])
  proved require runs_in_order(score)
    and is_due(score, detour.ending)
    and bars.size == detour.length()
  claim score[..old score.size] == old score
  claim every at in old score.size..score.size {
    score[at].bar == bars[at - old score.size]
      and score[at].part == :detour(detour, at - old score.size)
  }

  claim runs_in_order(score) and is_due(score, detour.ending)
  claim every other: Detour {
    times_heard(score, other)
      == times_heard(old score, other) + (if other == detour { 1 } else { 0 })
  }

  claim score.size == old score.size + bars.size
    and score[score.size - 1].bar == bars[bars.size - 1]
  claim lullaby_in(score) == lullaby_in(old score)
  claim flows(score) and delays_in(score) == delays_in(old score) + 1
  claim every token: Token {
    spent_in(score, token)
      == spent_in(old score, token) + (if detour.token() == token { 1 } else { 0 })
  }

  proof delays_only_grow(score)
  delays = delays_in(score) + 1
  score.append(List.filled_by(bars.size, step => Played {
    bar: bars[step],
    part: :detour(detour, step),
    delays,
  }))
}

fn delays_in(score: [Played]) -> Int { score.last()?.delays else 0 }

// The bars of the lullaby itself, with nothing to delay them.
pub fn without_detours(score: [Played]) -> List<Played> {
  claim result.map(it => it.bar) == lullaby_in(score)
  claim every played in result { played.part is :lullaby(_) and played.loudness() == 100 }

  score.filter(it => it.part is :lullaby(_)).map(it => Played { ..it, delays: 0 })
}

// How loud the lullaby is after each number of delays, in percent. There are at most twelve tokens.
const loudness_steps = [100, 82, 68, 56, 46, 38, 32, 27, 23, 19, 16, 14, 12]

// Each delay makes it softer, and it's never too soft to hear.
claim every delays in 0..most_delays { loudness_steps[delays] > loudness_steps[delays + 1] >= 10 }

pub fn Played.loudness(self) -> Int {
  require 0 <= @delays <= most_delays
  claim never panics
  claim 10 <= result <= 100 and (result == 100) == (@delays == 0)

  loudness_steps[@delays]
}

// A delay that's too slight to hear would be none, so each takes off at least a tenth.
pub proof fn each_delay_is_heard(earlier: Played, later: Played) {
  require 0 <= earlier.delays < later.delays <= most_delays
  claim 10 * later.loudness() <= 9 * earlier.loudness()
}
