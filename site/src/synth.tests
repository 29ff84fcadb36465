import ./arrangement { arrange }
import ./evening { Evening, fastest_tempo }
import ./helpers { evening_of, strength_of, tune_of }
import ./music { Pitch }
import ./night { Night }
import ./plan { Tokens }
import ./score { Played, expand, most_delays }

fn sound_of(evening: Evening) -> List<F32> {
  render(arrange(expand(evening.plan()), evening.beat_ms()))
}

fn peak(samples: [F32]) -> F64 { samples.map(it => F64(it).abs()).max() else 0.0 }

fn energy(samples: [F32]) -> F64 { samples.sum(it => F64(it) * F64(it)) }

test "a note sounds at its pitch and its time, and fades to silence" {
  sound = render([Strike { voice: :music_box, key: 69, at_ms: 500, until_ms: 4000, strength: 1.0 }])
  expect peak(sound[..12_000]) == 0.0 and peak(sound[12_000..12_240]) > 0.1
  expect peak(sound[sound.size - 100..]) < 0.001

  var waves = 0
  for i in 24_000..48_000 {
    if sound[i - 1] < 0.0 and sound[i] >= 0.0 { waves += 1 }
  }

  expect waves == 440
}

test "the same bar is really softer each time that it's put off" {
  set_time_limit(120s)
  tune = tune_of("G:D-,C:C-,".repeat(3) + "G:D-,C:C-")
  evening = Evening { tune, tokens: Tokens { story: 3 }, bedtime: 11, tempo: 60 }
  sound = sound_of(evening)
  bar = 2 * sample_rate
  var energies = List<F64>()
  for at, played in expand(evening.plan()) {
    if at == 0 or played.opens_detour() { energies.push(energy(sound[at * bar..(at + 1) * bar])) }
  }

  expect energies.size == 4
  for i in 1..4 { expect energies[i] < 0.8 * energies[i - 1] }
}

test "each of twelve delays is softer in the samples, with a melody or with the harp alone" {
  set_time_limit(120s)
  bar = tune_of(each("G:Dd,C:C-", "G:--,C:C-")).bars[0]
  score = List.filled_by(most_delays + 2, at => Played {
    bar,
    part: :lullaby(0),
    delays: min(at, most_delays),
  })

  energies = render(arrange(score, 1000)).chunks(2 * sample_rate).map(energy)
  for delays in 1..=most_delays { expect 0.5 < energies[delays] / energies[delays - 1] < 0.81 }
}

test "every key of both instruments is in tune, and is loud enough to hear" {
  set_time_limit(120s)
  (voice, lowest, highest) = each((Voice.harp, 43, 66), (Voice.music_box, 67, 88))
  for key in lowest..=highest {
    sound = render([Strike { voice, key, at_ms: 0, until_ms: 300, strength: 1.0 }])
    expect strength_of(key, sound, 0) > 0.1
    for wrong in [key - 12, key - 1, key + 1, key + 12] {
      expect strength_of(wrong, sound, 0) < 0.7 * strength_of(key, sound, 0)
    }
  }
}

test "notes that overlap are all heard, each on its own instrument and at its own strength" {
  strikes = [
    Strike { voice: :harp, key: 67, at_ms: 0, until_ms: 900, strength: 0.3 },
    Strike { voice: :music_box, key: 67, at_ms: 100, until_ms: 900, strength: 1.0 },
    Strike { voice: :harp, key: 60, at_ms: 200, until_ms: 900, strength: 0.6 },
  ]

  alone = strikes.map(strike => render([Strike { ..strike, strength: 1.0 }]))
  for i, sample in render(strikes) {
    parts = List.filled_by(3, note => strikes[note].strength * F64(alone[note][i]))
    expect (F64(sample) - parts.sum()).abs() < 1e-6
  }
}

test "a damped note stops, so that it doesn't ring into the next chord" {
  sound = render([
    Strike { voice: :harp, key: 60, at_ms: 0, until_ms: 500, strength: 1.0 },
    Strike { voice: :harp, key: 55, at_ms: 1500, until_ms: 1600, strength: 1.0 },
  ])

  expect strength_of(60, sound, 300) > 0.05 and strength_of(60, sound, 1000) < 0.002
}

test "one note hammered as fast as it can be doesn't clip" {
  set_time_limit(120s)
  for pitch in Pitch.all {
    notes = "{pitch.letter}".repeat(6)
    tune = tune_of("F:{notes},G:{notes},C:{notes}")
    expect peak(sound_of(Evening { tune, tokens: Tokens {}, bedtime: 3, tempo: fastest_tempo }))
      < 1.0
  }
}

const piling_up = "Em:egbdbF,G:ECBBaF,G:eGaegc,F:aAADEe,C:ACAEGG"

test "quick notes that pile up are turned down, and don't clip" {
  evening = evening_of("{piling_up}~0~0~0~5~127")
  expect 0.98 < peak(sound_of(evening)) < 1.0
}

test "a sound that needn't be turned down is the same when it's made in pieces of any size" {
  set_time_limit(120s)
  evening = evening_of("F:Ac,G:BG,C:e-~1~0~0~5~120")
  strikes = arrange(expand(evening.plan()), evening.beat_ms())
  size = each(1000, sample_rate, 5 * sample_rate)
  var stream = Stream(), waves = Waves(), pieces = List<F32>()
  while stream.made < length_of(strikes) {
    pieces.append(stream.next(strikes, min(size, length_of(strikes) - stream.made), edit waves))
  }

  expect pieces == render(strikes)
}

// The notes pile up late in the tune, unless a detour before then has made them softer.
test "a press changes no sample of the bars that have begun, and nothing clips" {
  set_time_limit(120s)
  evening = evening_of("G:D-----,C:C-----,{piling_up}~1~1~0~11~127")
  at = each(0, 6)
  var night = Night(evening.plan())
  before = arrange(night.score, evening.beat_ms())
  expect night.press(:story, at) is none
  after = arrange(night.score, evening.beat_ms())

  var stream = Stream(), waves = Waves()
  begun = stream.next(before, (at + 1) * 6 * evening.beat_ms() * samples_per_ms, edit waves)
  heard = begun + stream.next(after, length_of(after) - stream.made, edit waves)
  expect heard == render_streamed(after)
  expect peak(heard) < 1.0 and (peak(heard) > 0.98) == (at == 6)
}
