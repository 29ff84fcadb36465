import ./helpers { fullest_evening, tune_of }
import ./notation { write_bars }
import ./plan { Tokens }

fn sample() -> List<Played> {
  wishes = [
    Detour { ending: 4, way: :surprise(:a_flat) },
    Detour { ending: 1, way: :repeat(1) },
    Detour { ending: 4, way: :stretch(1) },
  ]

  tune = tune_of("G:GF,C:E-,F:AF,G7:DB,C:c-")
  expand(Plan(tune, Tokens { water: 1, story: 1, bear: 1 }, 11, wishes))
}

test "detours go before their endings, and a spare bar goes first" {
  expect write_bars(sample().map(it => it.bar))
    == "C:--,G:GF,G:GF,C:E-,F:AF,G7:DB,A♭:c-,G7:DB,G7:D-,G7:B-,C:c-"
}

test "the lullaby gets softer as each detour begins, and stays so" {
  expect sample().map(it => it.loudness()) == [100, 100, 82, 82, 82, 82, 68, 68, 56, 56, 56]
}

test "the twelfth delay still makes it softer" {
  openings = expand(fullest_evening().plan()).filter(it => it.opens_detour())
  expect openings.map(it => it.loudness()) == [82, 68, 56, 46, 38, 32, 27, 23, 19, 16, 14, 12]
}

test "without its detours it's the original, at full voice" {
  original = without_detours(sample())
  expect write_bars(original.map(it => it.bar)) == "G:GF,C:E-,F:AF,G7:DB,C:c-"
  expect original.all(it => it.loudness() == 100)
}
