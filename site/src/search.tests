import ./helpers { Sketch, tune_of, two_endings }
import ./plan { latest_bedtime }

// Every pair of a number of detours and a number of bars that the tokens could buy, found by trying
// each offer both in and out.
fn every_outcome(offers: [Detour], tokens: Tokens) -> List<(Int, Int)> {
  var reached = Set.of([([0, 0, 0], 0)])
  for offer in offers {
    for (spent, bars) in copy reached {
      var more = spent
      more[Int(offer.token())] += 1
      if more[Int(offer.token())] <= tokens.count(offer.token()) {
        reached.add((more, bars + offer.length()))
      }
    }
  }

  var outcomes = List<(Int, Int)>()
  for (spent, bars) in reached { outcomes.push((spent.sum(), bars)) }
  outcomes
}

test "no other plan spends more tokens, or as many with fewer spare bars" (
  sketch: Sketch,
  tokens: Tokens,
  extra: u8,
) {
  set_time_limit(120s)
  tune = sketch.tune()
  room = Int(extra) % (latest_bedtime - tune.bars.size + 1)
  plan = best_plan(tune, tokens, tune.bars.size + room)
  best = every_outcome(detours.offers(tune), tokens).filter(outcome => outcome.1 <= room).max()
  expect best == (plan.detours.size, room - plan.spare_bars())
}

test "detours grow to fill the time before bed" {
  tune = tune_of(two_endings)
  one_each = Tokens { water: 1, story: 1, bear: 1 }
  for bedtime in 13..=19 {
    plan = best_plan(tune, one_each, bedtime)
    expect plan.detours.size == 3 and plan.spare_bars() == 0
  }

  // Going back four bars would open on the home chord, so they can't grow any further.
  expect best_plan(tune, one_each, 20).spare_bars() == 1
}

test "when time is short, different kinds of token come before more of one kind" {
  plan = best_plan(tune_of(two_endings), Tokens { water: 4, story: 1, bear: 1 }, 13)
  expect plan.detours.map(it => it.token()) == [:water, :story, :bear]
}

test "detours are shared among the endings, and the last ending gets the most" {
  plan = best_plan(tune_of(two_endings), Tokens { water: 2, story: 2, bear: 1 }, 22)
  expect plan.detours.count(it => it.ending == 3) == 2
  expect plan.detours.count(it => it.ending == 7) == 3
}

test "the longest tune with the most endings takes every token" {
  tune = tune_of("F:A-,C:C-,".repeat(15) + "G:D-,C:C-")
  expect best_plan(tune, Tokens { water: 4, story: 4, bear: 4 }, latest_bedtime).detours.size == 12
}

test "time stops being a reason at the suggested bedtime, and no sooner" (
  sketch: Sketch,
  tokens: Tokens,
) {
  set_time_limit(120s)
  tune = sketch.tune()
  bedtime = bedtime_for_all(tune, tokens)
  expect not best_plan(tune, tokens, bedtime).is_short_of_time()
  expect bedtime == tune.bars.size or best_plan(tune, tokens, bedtime - 1).is_short_of_time()
}
