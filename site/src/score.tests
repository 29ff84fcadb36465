import ./helpers { evening_of, fullest_evening, tune_of }
import ./notation { write_bars }
import ./plan { Tokens }

fn sample() -> List<Played> {
  wishes = [
    Detour { ending: 4, way: :surprise(:a_flat) },
    Detour { ending: 1, way: :repeat(1) },
    Detour { ending: 4, way: :stretch(1) },
  ]

  tune = tune_of("G:GF,C:E-,F:AF,G7:DB,C:c-")
  expand(Plan(tune, Tokens { water: 1, story: 1, bear: 1 }, 11, wishes))
}

test "detours go before their endings, and a spare bar goes first" {
  expect write_bars(sample().map(it => it.bar))
    == "C:--,G:GF,G:GF,C:E-,F:AF,G7:DB,A♭:c-,G7:DB,G7:D-,G7:B-,C:c-"
}

test "spare bars hold whole verses at full volume, and what's left over rocks first" {
  (bedtime, opening) = each(
    (5, ""),
    (7, "C:--,C:--"),
    (8, "F:AF,G7:DB,C:c-"),
    (12, "C:--,F:AF,G7:DB,C:c-,F:AF,G7:DB,C:c-"),
  )

  score = expand(evening_of("F:AF,G7:DB,C:c-~1~0~0~{bedtime}~100").plan())
  expect write_bars(score[..bedtime - 5].map(it => it.bar)) == opening
  expect write_bars(score[bedtime - 5..].map(it => it.bar)) == "F:AF,G7:DB,A♭:c-,G7:DB,C:c-"
  expect score.map(it => it.loudness()) == List.filled(bedtime - 3, 100) + [82, 82, 82]
}

test "the shortest tune has 39 verses before the latest bedtime" {
  score = expand(evening_of("G:D-,C:C-~0~0~0~80~100").plan())
  expect score[..2].map(it => it.part) == [:verse(1, 0), :verse(1, 1)]
  expect score[76..].map(it => it.part) == [:verse(39, 0), :verse(39, 1), :lullaby(0), :lullaby(1)]
}

test "the lullaby gets softer as each detour begins, and stays so" {
  expect sample().map(it => it.loudness()) == [100, 100, 82, 82, 82, 82, 68, 68, 56, 56, 56]
}

test "the twelfth delay still makes it softer" {
  openings = expand(fullest_evening().plan()).filter(it => it.opens_detour())
  expect openings.map(it => it.loudness()) == [82, 68, 56, 46, 38, 32, 27, 23, 19, 16, 14, 12]
}

test "without its detours it's the original, at full voice" {
  original = without_detours(sample())
  expect write_bars(original.map(it => it.bar)) == "G:GF,C:E-,F:AF,G7:DB,C:c-"
  expect original.all(it => it.loudness() == 100)
}
