import test_tabs { BrowserTab, css, open_tab }
import ./arrangement { arrange }
import ./detours { Token }
import ./evening { Evening }
import ./helpers { Sketch, evening_of, fullest_evening }
import ./music { Pitch }
import ./night { Night }
import ./page_helpers { FakeSight, FakeSpeaker, lit_bars }
import ./plan { Bedtime, Plan, Tokens }
import ./score { Played, expand }
import ./sight { Sight }
import ./speaker { Speaker }
import ./words

with test_tabs, Speaker = FakeSpeaker {}, Sight = FakeSight {}

// Reads a bar's notes back from where its dots are drawn.
fn drawn_notes(tab: BrowserTab, at: Int, beats: Size) -> List<Pitch?> {
  var notes = List<Pitch?>.filled(beats, none)
  for dot in 1..=tab.count(css("#bar-{at} circle")) {
    circle = css("#bar-{at} circle:nth-of-type({dot})")
    beat = (percent(tab, circle, "cx") - 8) * beats / 84
    notes[beat] = Pitch.all[(92 - percent(tab, circle, "cy")) / 7]
  }

  notes
}

fn percent(tab: BrowserTab, target: Str, name: Str) -> Int {
  tab.attribute(target, name)?.strip_suffix("%")?.to_int() else panic("{name} isn't a percentage")
}

// A selector for the boxes that should be around each bar. A detour is inside those that have begun
// since the lullaby last sang, and so is any waiting that another detour follows.
fn boxes_around(score: [Played]) -> List<Text> {
  var boxes = List<Text>(), open = ""
  for at, played in score {
    match played.part {
      :rocking => open = ".rocking"
      :verse(number, _) => open = ".verse[aria-label='Verse {number}']"
      :lullaby(_) => open = ".lullaby"
      :waiting(_) => if not score[at..].any(it => it.opens_detour()) { open = ".lullaby" }
      :detour(detour, step) => if step == 0 { open += " > .token-{detour.token().name}" }
    }

    boxes.push(if played.is_waiting() { "{open} > .waiting" } else { open })
  }

  boxes
}

fn expect_drawn(evening: Evening) {
  expect_shown(open_tab("/#{evening.code()}"), expand(evening.plan()), evening.plan())
}

fn expect_shown(tab: BrowserTab, score: [Played], plan: Plan) {
  expect tab.texts(css(".bar > small")) == List.filled_by(score.size, at => "{at + 1}")
  expect tab.texts(css(".bar > b")) == score.map(it => Text(it.bar.chord.label))
  expect tab.count(css(".detour")) == plan.detours.size
  for at, boxes in boxes_around(score) {
    expect tab.count(css(".diagram > {boxes} > #bar-{at}")) == 1
    expect drawn_notes(tab, at, plan.tune.meter.beats) == score[at].bar.notes
  }
}

test "the diagram shows every bar of the score in its box, whatever the evening" (
  sketch: Sketch,
  tokens: Tokens,
  bedtime: Bedtime,
) {
  set_time_limit(300s)
  expect_drawn(Evening { tune: sketch.tune(), tokens, bedtime, tempo: 100 })
}

test "twelve detours are all drawn" { expect_drawn(fullest_evening()) }

// Each press is made in a new playing, from the bar that it's paired with.
test "the diagram and the speaker both have the night that the presses make" {
  set_time_limit(120s)
  presses: List<(Token, Int)> = each(
    [(:story, 12), (:water, 20), (:bear, 0), (:story, 28), (:water, 1)],
    List.filled_by(12, turn => (Token.all[turn % 3], 0)),
    List.filled_by(4, turn => (Token.all[turn % 3], 6 + 6 * turn)),
  )

  var night = Night(fullest_evening().plan())
  tab = open_tab("/#{fullest_evening().code()}")
  tab.click("Let the toddler press")
  for (token, at) in presses {
    tab.click(css("#bar-{at}"))
    expect Speaker.play.calls.last()?.args.strikes == arrange(night.score[at..], 500)
    tab.click(words.name_of(token))
    if night.press(token, at) is not none { continue }
    revised = Speaker.revise.calls.last()?.args else panic("the speaker wasn't told")
    expect revised.strikes == arrange(night.score[at..], 500) and revised.from_bar == 1
  }

  expect night.bought.detours.size >= 4
  expect_shown(tab, night.score, night.bought)
}

test "the speaker is given the score from the bar that's pressed, as soft as it is by then" {
  set_time_limit(120s)
  score = expand(fullest_evening().plan())
  tab = open_tab("/#{fullest_evening().code()}")
  for press, from in [0, 20, 31] {
    tab.click(css("#bar-{from}"))
    expect Speaker.play.calls[press].args.strikes == arrange(score[from..], 500)
  }
}

test "the keyboard can play from a bar that doesn't open a detour" {
  tab = open_tab("/")
  tab.focus("Play from bar 1, C")
  tab.press("right")
  tab.press("enter")
  expect lit_bars(tab) == [2]
}

// The evenings have rocking, a verse, detours inside each other, and no detours at all.
test "the arrow keys reach every bar of the diagram in turn, and stop at its ends" {
  set_time_limit(120s)
  evening =
    each(fullest_evening(), evening_of("G:D-,C:C-~1~1~0~8~60"), evening_of("C:C-,C:C-~0~0~0~2~60"))
  last = evening.bedtime - 1
  tab = open_tab("/#{evening.code()}")
  tab.focus(css("#bar-0"))
  for at in 1..=last + 1 {
    tab.press("right")
    expect tab.is_focused(css("#bar-{min(at, last)}"))
  }

  for at in reverse -1..last {
    tab.press("left")
    expect tab.is_focused(css("#bar-{max(at, 0)}"))
  }
}
