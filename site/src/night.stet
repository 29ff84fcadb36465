// A night in which the toddler spends the tokens while the lullaby plays.
import ./detours { Detour, Token, ways }
import ./music { Bar, home }
import ./night_proofs {
  adds_up, goes_on_softer, has_begun, has_same_music, is_delayed, is_free, is_place_for,
  is_well_made, spare_bars_come_first, spare_in, stops_short_of_home, sung_in_order, waiting_in,
  waiting_is_level, waiting_is_no_music, waits_to_the_end,
}
import ./plan { Plan, Refusal, for_sale, is_for_sale }
import ./score { Part, Played, add_detour, most_delays, rocking_and_verses, without_detours }
import ./score_proofs {
  delays_only_grow, detours_are_few, flows, has_whole_verses, is_what_it_says, lullaby_in,
  runs_in_order, spent_in, times_heard,
}
import ./tune { Tune }

// `bought` has the detours that have been paid for so far. A night is over while the latest bar to
// be played is its last.
pub type Night { pub readonly bought: Plan, pub readonly score: List<Played>, is_over: Bool }
  // The tune's last bar is on the bedtime bar, whatever has been pressed.
  claim @score.size == @bought.bedtime
  claim @score[@score.size - 1].part == :lullaby(@bought.tune.last_index())
  // Removing the detours and the waiting leaves the original lullaby.
  claim lullaby_in(@score) == @bought.tune.bars
  claim every played in @score { is_what_it_says(played, @bought.tune) }
  // Each detour is played whole, fits the bar that's heard before it, and adds one delay.
  claim runs_in_order(@score) and flows(@score)
  claim @score[@score.size - 1].delays == @bought.detours.size
  // The detours that are heard are those that were paid for, once each.
  claim every detour: Detour {
    times_heard(@score, detour) == @bought.detours.count(it => it == detour)
  }
  claim every token: Token { spent_in(@score, token) == @bought.spent(token) }
  claim spare_in(@score) + waiting_in(@score) == @bought.spare_bars()

// It has the plan's rocking and verses, and waits for as long as its detours would have lasted.
pub fn Night.new(plan: Plan) -> Night {
  claim never panics
  claim result.bought == plan.with_nothing_spent() and result.bought.detours.is_empty()
  claim every token: Token { result.in_hand(token) == plan.tokens.count(token) }
  claim every at, played in result.score { played.is_spare() == (at < plan.spare_bars()) }
  claim has_whole_verses(result.score, plan)

  (tune, last) = (plan.tune, plan.tune.last_index())
  waiting = at_first(Bar.empty(tune.bars[last - 1].chord, tune.meter.beats), :waiting(last))
  sung = List.filled_by(last, index => at_first(tune.bars[index], :lullaby(index)))
  prove lullaby_in(sung) == tune.bars[..last]
  var score = rocking_and_verses(plan) + sung
  prove lullaby_in(score) == tune.bars[..last]
  prove spare_in(score) == plan.spare_bars() and waiting_in(score) == 0
  score.append(List.filled(plan.bedtime - 1 - score.size, waiting))
  prove lullaby_in(score) == tune.bars[..last]
  prove spare_in(score) + waiting_in(score) == plan.bedtime - tune.bars.size
  score.push(at_first(tune.bars[last], :lullaby(last)))
  Night { bought: plan.with_nothing_spent(), score, is_over: false }
}

fn at_first(bar: Bar, part: Part) -> Played { Played { bar, part, delays: 0 } }

pub fn Night.waiting_bars(self) -> Int { @score.count(it => it.is_waiting()) }

pub fn Night.in_hand(self, token: Token) -> Int {
  if @is_over { 0 } else { @bought.unspent(token) }
}

pub fn Night.handed_back(self, token: Token) -> Int {
  claim @bought.spent(token) + @in_hand(token) + result == @bought.tokens.count(token)

  if @is_over { @bought.unspent(token) } else { 0 }
}

// The score's bar `at` begins. The last bar hands the unspent tokens back, and any other puts them
// in hand again.
pub fn Night.reach(edit self, at: Int) {
  claim identical(@bought, old @bought) and identical(@score, old @score)
  claim every token: Token {
    if at == @score.size - 1 { @in_hand(token) == 0 } else { @handed_back(token) == 0 }
  }

  @is_over = at == @score.size - 1
}

// Spends a token while the score's bar `at` is sounding, or else says why it can't be spent.
pub fn Night.press(edit self, token: Token, at: Int) -> Refusal? {
  require 0 <= at < @score.size and @in_hand(token) > 0
  claim never panics

  // No bar that has begun is changed, and bedtime stays where it was.
  claim @score[..at + 1] == (old @score)[..at + 1] and @score.size == old @score.size
  claim @bought.tune == old @bought.tune and @bought.tokens == old @bought.tokens
  claim not @is_over

  claim match (old self).choice(token, at) {
    some(detour) => result is none
      and @bought.detours == old @bought.detours + [detour]
      and @score[(old self).place_for(detour, at)].part == :detour(detour, 0)
    none => identical(self, old self) and result == @bought.refusal(token, from: @bars_begun(at))
  }

  // It costs one token of the kind that's pressed.
  claim every kind: Token {
    @in_hand(kind)
      == (old self).in_hand(kind) - (if result is none and kind == token { 1 } else { 0 })
  }

  // The detour's bars come out of the waiting. The rocking and the verses stay just as they were.
  claim spare_in(@score) == spare_in(old @score)
  claim every bar, played in old @score {
    if played.is_spare() { @score[bar] == played }
  }

  detour = @choice(token, at) else return @bought.refusal(token, from: @bars_begun(at))
  place = @place_for(detour, at)
  proof spare_bars_come_first(@score, place)
  shorter = with_less_waiting(@score, detour.length(), @bought.tune)
  @score = with_detour(shorter, detour, @bought.tune, place)
  prove waiting_in(@score) == waiting_in(old @score) - detour.length()
  prove detour.length() <= @bought.spare_bars()
  @bought.take_if_allowed(detour)
  prove @bought.detours == old @bought.detours + [detour]
  prove @bought.spare_bars() == (old @bought).spare_bars() - detour.length()
  none
}

// How many of the tune's own bars have begun, which is the index of the first that hasn't.
fn Night.bars_begun(self, at: Int) -> Int {
  proved require 0 <= at < @score.size
  claim result >= 0
  claim every bar, played in @score {
    if played.part is :lullaby(index) { (index < result) == (bar <= at) }
  }

  proof has_begun(@score, at)
  @score[..at + 1].count(it => it.part is :lullaby(_))
}

// The free bars run from this one up to the last bar.
fn Night.first_free(self, at: Int) -> Int {
  proved require 0 <= at < @score.size
  claim 0 < result < @score.size
  claim every bar in 0..@score.size {
    is_free(@score, bar, at) == (result <= bar < @score.size - 1)
  }

  last = @score.size - 1
  busy =
    @score[..last].find_last_where(it => not it.is_waiting()) else panic("the tune comes first")
  proof waits_to_the_end(@score, @bought.tune)
  min(max(busy, at) + 1, last)
}

fn Night.free_bars(self, at: Int) -> Int {
  proved require 0 <= at < @score.size

  @score.size - 1 - @first_free(at)
}

spec fn Night.can_buy(self, detour: Detour, token: Token, at: Int) -> Bool {
  0 <= at < @score.size
    and is_for_sale(detour, @bought.tune, token, @bars_begun(at))
    and not @bought.detours.has(detour)
    and detour.length() <= @free_bars(at)
}

// Whether it would leave two free bars for each of the other tokens in hand.
spec fn Night.leaves_room(self, detour: Detour, at: Int) -> Bool {
  0 <= at < @score.size
    and @free_bars(at) - detour.length()
      >= 2 * (@in_hand(:water) + @in_hand(:story) + @in_hand(:bear) - 1)
}

fn Night.choice(self, token: Token, at: Int) -> Detour? {
  proved require 0 <= at < @score.size

  // A press is refused only if there's nothing that it could buy.
  claim (result is none) == (every detour: Detour { not @can_buy(detour, token, at) })
  claim if result is some(chosen) { @can_buy(chosen, token, at) }

  // It's at the first ending that has any, and is the longest that leaves room, or else the
  // shortest.
  claim every other: Detour {
    if result is some(chosen) and @can_buy(other, token, at) {
      chosen.ending < other.ending
        or (chosen.ending == other.ending
          and if @leaves_room(other, at) {
            @leaves_room(chosen, at) and chosen.length() >= other.length()
          } else {
            chosen.length() <= other.length()
          })
    }
  }

  // Only surprises can tie, and then it's the first that the list of endings gives.
  claim every other: Detour {
    if result is some(chosen)
        and @can_buy(other, token, at)
        and other.ending == chosen.ending
        and other.length() == chosen.length() {
      (ways.find(chosen.way) else 0) <= (ways.find(other.way) else 0)
    }
  }

  free = @free_bars(at)
  kept_for_others = 2 * (Token.all.sum(kind => @in_hand(kind)) - 1)
  affordable = for_sale(@bought.tune, token, @bars_begun(at))
    .filter(it => not @bought.detours.has(it) and it.length() <= free)
  affordable.min_by(it => preference(it, free - kept_for_others))
}

// Lower is better. The first ending wins, then the longest detour that's no longer than `share`, or
// else the shortest, and then the way that's listed first.
fn preference(detour: Detour, share: Int) -> (Int, Int, Int) {
  length = detour.length()
  listed = ways.find(detour.way) else panic("only the listed ways are for sale")
  (detour.ending, if length <= share { -length } else { length }, listed)
}

// A detour goes just before its ending, except that the last bar's goes before the free bars.
fn Night.place_for(self, detour: Detour, at: Int) -> Int {
  proved require @can_buy(detour, detour.token(), at)
  claim at < result <= @first_free(at)
  claim is_place_for(@score[result].part, detour)
  claim (result == @first_free(at)) == (detour.ending == @bought.tune.last_index())

  if detour.ending == @bought.tune.last_index() { return @first_free(at) }
  proof sung_in_order(@score, detour.ending)
  @score.find_where(it => it.part == :lullaby(detour.ending)) else panic("every bar is sung")
}

// Takes out some of the bars that wait just before the last.
fn with_less_waiting(score: [Played], bars: Int, tune: Tune) -> List<Played> {
  proved require is_well_made(score, tune) and 0 < bars < score.size - 1
  proved require every at in score.size - 1 - bars..score.size - 1 { score[at].is_waiting() }
  claim result.size == score.size - bars and result[result.size - 1] == score[score.size - 1]
  claim result[..result.size - 1] == score[..result.size - 1]
  claim is_well_made(result, tune)
  claim has_same_music(result, score) and waiting_in(result) == waiting_in(score) - bars

  last = score.size - 1
  proof waiting_is_level(score, last - bars, last)
  proof waiting_is_no_music(score[..last - bars], score[last - bars..last], score[last..])
  prove score == score[..last - bars] + score[last - bars..last] + score[last..]
  score[..last - bars] + score[last..]
}

// All that comes after the detour has one more delay, and so is softer.
fn with_detour(score: [Played], detour: Detour, tune: Tune, place: Int) -> List<Played> {
  proved require is_well_made(score, tune) and detour.fits(tune) and 0 < place < score.size
  proved require is_place_for(score[place].part, detour)
  claim result.size == score.size + detour.length() and result[..place] == score[..place]
  claim result[place].part == :detour(detour, 0)
  claim result[result.size - 1].delays == score[score.size - 1].delays + 1
  claim is_well_made(result, tune)
  claim lullaby_in(result) == lullaby_in(score)
  claim spare_in(result) == spare_in(score) and waiting_in(result) == waiting_in(score)
  claim every other: Detour {
    times_heard(result, other) == times_heard(score, other) + (if other == detour { 1 } else { 0 })
  }

  claim every token: Token {
    spent_in(result, token)
      == spent_in(score, token) + (if detour.token() == token { 1 } else { 0 })
  }

  proof delays_only_grow(score)
  proof stops_short_of_home(score, tune, place, detour)
  var start: List<Played> = score[..place]
  add_detour(edit start, detour, detour.bars(tune))
  rest = delayed(score[place..])

  prove spare_in(start[place..]) == 0 and waiting_in(start[place..]) == 0
  prove every played in start { is_what_it_says(played, tune) }
  proof goes_on_softer(start, rest, score, tune, detour)
  proof adds_up(start, rest)
  proof adds_up(score[..place], score[place..])
  prove score == score[..place] + score[place..]
  start + rest
}

fn delayed(bars: [Played]) -> List<Played> {
  proved require every played in bars { played.delays < Int.max_value() }
  claim is_delayed(result, bars)
  claim has_same_music(result, bars) and waiting_in(result) == waiting_in(bars)

  bars.map(it => Played { ..it, delays: it.delays + 1 })
}

// A press during a verse buys what it would buy during the rocking, and puts it in the same place.
pub proof fn spare_bars_are_alike(night: Night, token: Token, one: Int, other: Int) {
  require 0 <= one < night.score.size and night.score[one].is_spare()
  require 0 <= other < night.score.size and night.score[other].is_spare()
  claim night.bars_begun(one) == 0 and night.first_free(one) == night.first_free(other)
  claim night.choice(token, one) == night.choice(token, other)
  claim if night.choice(token, one) is some(detour) {
    night.place_for(detour, one) == night.place_for(detour, other)
  }

  prove night.bars_begun(one) == 0 and night.bars_begun(other) == 0
  prove night.free_bars(one) == night.free_bars(other)
  prove every detour: Detour {
    night.can_buy(detour, token, one) == night.can_buy(detour, token, other)
      and night.leaves_room(detour, one) == night.leaves_room(detour, other)
  }
}

// This is what a listener gets from any night, however it came about.
pub proof fn every_night_is_a_lullaby(night: Night) {
  claim night.score[night.bought.bedtime - 1].bar.chord == home
  claim without_detours(night.score).map(it => it.bar) == night.bought.tune.bars
  claim every played in night.score { 0 <= played.delays <= most_delays }
  claim night.score[0].loudness() == 100
  claim every at in 1..night.score.size {
    if night.score[at].opens_detour() {
      night.score[at].loudness() < night.score[at - 1].loudness()
    } else {
      night.score[at].loudness() == night.score[at - 1].loudness()
    }
  }

  detours_are_few(night.bought)
  delays_only_grow(night.score)
}
