import ./endings { is_ending }
import ./evening { Evening }
import ./helpers { Sketch, evening_of, two_endings }
import ./notation { write_bars }
import ./plan { Bedtime, Tokens }
import ./score { expand, without_detours }

test "a fresh night keeps the rocking, and waits on the last bar but one for the rest" {
  night = Night(evening_of("F:AF,G7:DB,C:c-~1~0~0~7~100").plan())
  expect write_bars(night.score.map(it => it.bar)) == "C:--,C:--,F:AF,G7:DB,G7:--,G7:--,C:c-"
  expect night.score.map(it => it.part)
    == [:rocking, :rocking, :lullaby(0), :lullaby(1), :waiting(2), :waiting(2), :lullaby(2)]
}

test "a night with no time for a detour is just the tune" {
  night = Night(evening_of("G:D-,C:C-~4~4~4~2~100").plan())
  expect write_bars(night.score.map(it => it.bar)) == "G:D-,C:C-"
}

fn night_of(code: Str) -> Night { Night(evening_of(code).plan()) }

// A bar that waits is a dot.
fn chords(night: Night) -> Text {
  night.score.map(it => if it.is_waiting() { "." } else { Text(it.bar.chord.label) }).join(" ")
}

test "a detour at an earlier ending moves the later ones, and the waiting between them" {
  var night = night_of("{two_endings}~2~2~1~22~100")
  expect night.press(:water, 3) is none and night.press(:story, 11) is none
  expect chords(night) == "C F G7 C Am Dm G7 A♭ G7 . . . Am Dm G7 . . . . . . C"
  expect night.press(:bear, 0) is none
  expect chords(night) == "C F G7 G7 G7 C Am Dm G7 A♭ G7 . . . Am Dm G7 . . . . C"
}

test "waiting that comes before the last detour isn't free, even from the first bar" {
  var night = night_of("{two_endings}~2~2~1~22~100")
  expect night.press(:story, 19) is none
  expect night.press(:story, 0) == :no_time and night.in_hand(:story) == 1
}

test "the reason for a refusal counts only the endings that haven't begun" {
  var night = night_of("G:D-,C:C-,G7:D-,C:G-,C:--~4~1~1~20~100")
  expect night.press(:water, 1) == :no_chord_fits
  expect night.press(:story, 3) == :no_ending
  for _ in 0..3 { expect night.press(:water, 0) is none }
  expect night.press(:water, 0) == :every_way_used
}

test "the last bar hands back the tokens in hand, and an earlier bar returns them" {
  var night = night_of("{two_endings}~2~2~1~22~100")
  expect night.press(:water, 0) is none
  for (at, in_hand, handed_back) in [(20, 1, 0), (21, 0, 1), (3, 1, 0)] {
    night.reach(at)
    expect night.in_hand(:water) == in_hand and night.handed_back(:water) == handed_back
  }
}

// This is a slow model, written from README.md's rules for a press. It keeps only what each bar is
// for.
data Model { plan: Plan, parts: List<Part>, hand: List<Token> }

fn Model.new(plan: Plan) -> Model {
  last = plan.tune.last_index()
  var rocking = plan.spare_bars(), verses = List<Part>(), number = 0
  while rocking >= plan.tune.bars.size {
    rocking -= plan.tune.bars.size
    number += 1
    for index in 0..=last { verses.push(:verse(number, index)) }
  }

  parts = List.filled(rocking, Part.rocking)
    + verses
    + List.filled_by(last, index => Part.lullaby(index))
    + List.filled(plan.detours.sum(it => it.length()), Part.waiting(last))
    + [Part.lullaby(last)]
  Model { plan, parts, hand: Token.all.flat_map(it => List.filled(plan.tokens.count(it), it)) }
}

fn Model.press(edit self, token: Token, at: Int) -> Refusal? {
  tune = @plan.tune
  free = List
    .filled_by(@parts.size, bar => bar)
    .filter(
      bar => bar > at
        and @parts[bar] is :waiting(_)
        and not @parts[bar..].any(it => it is :detour(_, _))
    )

  var refusal = Refusal.no_ending
  for bar in at + 1..@parts.size {
    :lullaby(ending) = @parts[bar] else continue
    if not is_ending(tune, ending) { continue }
    fitting =
      ways.map(way => Detour { ending, way }).filter(it => it.token() == token and it.fits(tune))
    unused = fitting.filter(it => not @parts.has(:detour(it, 0)))
    if refusal == :no_ending { refusal = :no_chord_fits }
    if refusal == :no_chord_fits and not fitting.is_empty() { refusal = :every_way_used }
    if not unused.is_empty() { refusal = :no_time }

    affordable = unused.filter(it => it.length() <= free.size)
    shortest = affordable.map(it => it.length()).min() else continue
    _ = @hand.remove(@hand.find(token) else panic("it's in hand"))
    generous = affordable.filter(it => free.size - it.length() >= 2 * @hand.size)
    length = generous.map(it => it.length()).max() else shortest
    detour = affordable.filter(it => it.length() == length)[0]
    for step in 0..length {
      if ending == tune.last_index() {
        @parts[free[step]] = :detour(detour, step)
      } else {
        _ = @parts.remove(@parts.size - 2)
        @parts.insert(bar + step, :detour(detour, step))
      }
    }

    return none
  }

  refusal
}

// The presses come in any order of bars, as they can when the night is played again from a bar.
test "any presses give the night that the slow model does, and never move bedtime" (
  sketch: Sketch,
  tokens: Tokens,
  bedtime: Bedtime,
  presses: List<(Token, u8)>,
) {
  set_time_limit(120s)
  plan = Evening { tune: sketch.tune(), tokens, bedtime, tempo: 100 }.plan()
  var night = Night(plan), model = Model(plan)
  spare = expand(plan)[..plan.spare_bars()]
  expect night.score.map(it => it.part) == model.parts and night.score[..spare.size] == spare
  for (token, bar) in presses {
    expect night.in_hand(token) == model.hand.count(it => it == token)
    if night.in_hand(token) == 0 { continue }
    at = Int(bar) % plan.bedtime
    before = night.score
    expect night.press(token, at) == model.press(token, at)
    expect night.score.map(it => it.part) == model.parts
    expect night.score[..at + 1] == before[..at + 1] and night.score.size == plan.bedtime
    expect night.score[..spare.size] == spare
    expect without_detours(night.score).map(it => it.bar) == plan.tune.bars
    for index, played in night.score {
      expect played.delays == night.score[..index + 1].count(it => it.opens_detour())
    }
  }
}
