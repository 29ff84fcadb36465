import ./helpers { tune_of }

const short_tune = "F:A-,G:D-,C:E-"

fn plan_for(text: Str, tokens: Tokens, bedtime: Bedtime) -> Plan {
  Plan(tune_of(text), tokens, bedtime, [])
}

test "a wish is refused if it doesn't fit, repeats another, costs too much or takes too long" {
  wishes = [
    Detour { ending: 1, way: :repeat(1) },
    Detour { ending: 2, way: :surprise(:a_flat) },
    Detour { ending: 2, way: :surprise(:e_minor) },
    Detour { ending: 2, way: :surprise(:a_minor) },
    Detour { ending: 2, way: :repeat(2) },
    Detour { ending: 2, way: :repeat(2) },
    Detour { ending: 2, way: :stretch(2) },
    Detour { ending: 2, way: :stretch(1) },
  ]

  plan = Plan(tune_of(short_tune), Tokens { water: 1, story: 2, bear: 1 }, 9, wishes)
  expect plan.detours == [wishes[2], wishes[4], wishes[7]]
  expect plan.spare_bars() == 0
  expect Token.all.map(token => plan.unspent(token)) == [0, 1, 0]
}

test "a wish is refused if it isn't one of the ways on offer, though its chord would fit" {
  wishes = [Detour { ending: 4, way: :stretch(4) }, Detour { ending: 4, way: :surprise(:d_minor) }]
  tune = tune_of("F:A-,F:A-,F:A-,G:D-,C:D-")
  expect wishes.all(wish => wish.fits(tune))
  plan = Plan(tune, Tokens { water: 1, bear: 1 }, 20, wishes)
  expect plan.detours == [Detour { ending: 4, way: :stretch(1) }]
}

test "a token that nobody wished to spend is still spent if it fits" {
  plan = plan_for(short_tune, Tokens { water: 1 }, 6)
  expect plan.detours == [Detour { ending: 2, way: :surprise(:a_minor) }]
  expect plan.spare_bars() == 1
}

test "each token that's handed back has a reason" {
  water = Tokens { water: 3 }
  expect plan_for("Am:A-,C:C-", water, 20).refusal(:water) == :no_ending
  expect plan_for("G7:D-,C:G-", water, 20).refusal(:water) == :no_chord_fits
  expect plan_for(short_tune, water, 20).refusal(:water) == :every_way_used
  expect plan_for(short_tune, water, 6).refusal(:water) == :no_time
}
