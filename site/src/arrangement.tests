import ./detours { Detour }
import ./helpers { fullest_evening, tune_of }
import ./plan { Plan, Tokens }
import ./score { expand }

// The bars are G7, then A♭ and G7 for the water, then G7 twice for the bear, and then C.
fn sample() -> List<Strike> {
  wishes = [Detour { ending: 1, way: :surprise(:a_flat) }, Detour { ending: 1, way: :stretch(1) }]
  plan = Plan(tune_of("G7:FD,C:C-"), Tokens { water: 1, bear: 1 }, 6, wishes)
  arrange(expand(plan), 500)
}

fn harp_keys(bar: Int) -> List<Int> {
  sample().filter(it => it.voice == :harp and it.at_ms / 1000 == bar).map(it => it.key)
}

test "the music box plays the melody on its beats, an octave up" {
  tune = sample().filter(it => it.voice == :music_box).map(it => (it.at_ms, it.key))
  expect tune
    == [(0, 77), (500, 74), (1000, 72), (2000, 77), (2500, 74), (3000, 77), (4000, 74), (5000, 72)]
}

test "the harp plays each bar's chord, and stops rocking for the bear and at the end" {
  expect harp_keys(0) == [43, 59, 62, 65, 62]
  expect harp_keys(1) == [44, 56, 60, 63, 60]
  expect harp_keys(3) == [43, 59, 62, 65]
  expect harp_keys(5) == [48, 55, 60, 64]
}

// No melody has a flat, so the claim about what a chord holds says nothing of these.
test "the harp spells the borrowed chords with their flats" {
  names = "C D♭ D E♭ E F G♭ G A♭ A B♭ B".words().list()
  spelled = [Chord.f_minor, :a_flat, :e_flat].map(
    chord => strum(chord, 1000).map(it => names[it.key % 12]).join(" ")
  )
  expect spelled == ["F A♭ C F", "A♭ A♭ C E♭", "E♭ G B♭ E♭"]
}

test "a chord is damped at the end of its bar, except for the last" {
  for strike in sample().filter(it => it.voice == :harp) {
    bar = strike.at_ms / 1000
    expect strike.until_ms == if bar == 5 { 8500 } else { (bar + 1) * 1000 }
  }
}

test "each delay softens the strikes" {
  downbeats = sample().filter(it => it.voice == :music_box and it.at_ms % 1000 == 0)
  expect downbeats.map(it => it.strength) == [1.0, 0.82, 0.82, 0.68, 0.68, 0.68]
}

test "all twelve delays soften both instruments, on the first beat and after it" {
  score = expand(fullest_evening().plan())
  strikes = arrange(score, 500)
  for at, played in score {
    percent = F64(played.loudness())
    for strike in strikes.filter(it => it.at_ms / 1000 == at) {
      written = match (strike.voice, strike.at_ms % 1000) {
        (:music_box, 0) => 1.0
        (:music_box, _) => 0.85
        (:harp, 0) => 0.65
        (:harp, 500) => 0.3
        (:harp, _) => 0.36
      }

      expect (100.0 * strike.strength / written - percent).abs() < 1e-9
    }
  }
}
