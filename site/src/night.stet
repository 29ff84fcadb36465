// A night in which the toddler spends the tokens while the lullaby plays.
import ./detours { Detour, Token, ways }
import ./music { Bar, home }
import ./plan { Plan, Refusal, for_sale }
import ./score { Part, Played }

// `bought` has the detours that have been paid for so far.
pub type Night { pub readonly bought: Plan, pub readonly score: List<Played> }

// It has the plan's rocking, and waits for as long as the plan's detours would have lasted.
pub fn Night.new(plan: Plan) -> Night {
  (tune, last) = (plan.tune, plan.tune.last_index())
  rocking = plan.spare_bars()
  score = List.filled_by(plan.bedtime, at => if at < rocking {
    at_first(Bar.empty(home, tune.meter.beats), :rocking)
  } else if at < rocking + last {
    at_first(tune.bars[at - rocking], :lullaby(at - rocking))
  } else if at < plan.bedtime - 1 {
    at_first(Bar.empty(tune.bars[last - 1].chord, tune.meter.beats), :waiting(last))
  } else {
    at_first(tune.bars[last], :lullaby(last))
  })

  Night { bought: plan.unspent(), score }
}

fn at_first(bar: Bar, part: Part) -> Played { Played { bar, part, delays: 0 } }

pub fn Night.waiting_bars(self) -> Int { @score.count(it => it.is_waiting()) }

pub fn Night.in_hand(self, token: Token) -> Int { @bought.handed_back(token) }

// Spends a token while the score's bar `at` is sounding, or else says why it can't be spent.
pub fn Night.press(edit self, token: Token, at: Int) -> Refusal? {
  require 0 <= at < @score.size and @in_hand(token) > 0

  detour = @choice(token, at) else return @bought.refusal(token, from: @bars_begun(at))
  @score = with_detour(@score, detour, detour.bars(@bought.tune), @place_for(detour, at))
  @bought.take_if_allowed(detour)
  none
}

// How many of the tune's own bars have begun, which is the index of the first that hasn't.
fn Night.bars_begun(self, at: Int) -> Int { @score[..at + 1].count(it => it.part is :lullaby(_)) }

// The free bars run from this one up to the last bar.
fn Night.first_free(self, at: Int) -> Int {
  last = @score.size - 1
  busy =
    @score[..last].find_last_where(it => not it.is_waiting()) else panic("the tune comes first")
  min(max(busy, at) + 1, last)
}

fn Night.choice(self, token: Token, at: Int) -> Detour? {
  free = @score.size - 1 - @first_free(at)
  kept_for_others = 2 * (Token.all.sum(kind => @in_hand(kind)) - 1)
  for_sale(@bought.tune, token, @bars_begun(at))
    .filter(it => not @bought.detours.has(it) and it.length() <= free)
    .min_by(it => preference(it, free - kept_for_others))
}

// Lower is better. The first ending wins, then the longest detour that's no longer than `share`, or
// else the shortest, and then the way that's listed first.
fn preference(detour: Detour, share: Int) -> (Int, Int, Int) {
  length = detour.length()
  listed = ways.find(detour.way) else panic("only the listed ways are for sale")
  (detour.ending, if length <= share { -length } else { length }, listed)
}

// A detour goes just before its ending, except that the last bar's goes before the free bars.
fn Night.place_for(self, detour: Detour, at: Int) -> Int {
  if detour.ending == @bought.tune.last_index() { return @first_free(at) }
  @score.find_where(it => it.part == :lullaby(detour.ending)) else panic("every bar is sung")
}

// All that comes after the detour is softer. As many bars as it has are taken from just before the
// last, so that stays where it is.
fn with_detour(score: [Played], detour: Detour, bars: [Bar], place: Int) -> List<Played> {
  last = score.size - 1
  delays = score[place - 1].delays + 1
  added = List.filled_by(bars.size, step => Played {
    bar: bars[step],
    part: :detour(detour, step),
    delays,
  })

  rest = score[place..last - bars.size] + score[last..]
  score[..place] + added + rest.map(it => Played { ..it, delays: it.delays + 1 })
}
