import test_tabs { BrowserTab, css, open_tab }
import ./evening { Tempo }
import ./helpers { evening_of, tune_of }
import ./music { Pitch }
import ./page_helpers { FakeSight, FakeSpeaker, hole, kept_in, tab_with }
import ./plan { Bedtime, Tokens }
import ./sight { Sight }
import ./speaker { Speaker }

with test_tabs, Speaker = FakeSpeaker {}, Sight = FakeSight {}

test "Undo brings back the tokens, the bedtime and the tempo that a link replaced" {
  tab = tab_with(evening_of("F:A-,G:D-,C:C-~3~0~2~30~60"))
  tab.visit("/#G:D-,C:C-~1~0~0~4~120")
  tab.click("Open it")
  tab.click("Undo")
  expect kept_in(tab)?.code() == "F:A-,G:D-,C:C-~3~0~2~30~60"
}

// The links have one of two short tunes, so that some of them change only the bargain.
type Step = open_link(is_longer: Bool, Tokens, Bedtime, Tempo) | write(Pitch) | add_bar

fn Step.carry_out(self, tab: BrowserTab) {
  match self {
    :open_link(is_longer, tokens, bedtime, tempo) => {
      tune = tune_of(if is_longer { "F:A-,G:D-,C:C-" } else { "G:D-,C:C-" })
      tab.visit("/#{Evening { tune, tokens, bedtime, tempo }.code()}")
      if tab.is_visible("Open it") { tab.click("Open it") }
    }
    :write(pitch) => tab.click(hole(1, 1, pitch))
    :add_bar => tab.click("Add a bar")
  }
}

test "Undo goes back through every evening exactly as it was, and Redo goes forward again" (
  steps: (Step, Step, Step),
) {
  set_time_limit(300s)
  tab = tab_with(evening_of("G:D-,C:C-~1~2~3~9~60"))
  var evenings: List<Evening?> = [kept_in(tab)]
  for step in [steps.0, steps.1, steps.2] {
    step.carry_out(tab)
    if kept_in(tab) != evenings[evenings.size - 1] { evenings.push(kept_in(tab)) }
  }

  for earlier in reverse evenings[..evenings.size - 1] {
    tab.click("Undo")
    expect kept_in(tab) == earlier
  }

  expect tab.is_disabled("Undo")
  for later in evenings[1..] {
    tab.click("Redo")
    expect kept_in(tab) == later
  }
}

test "undoing a note leaves the bargain that was made since, and Redo keeps one after a link" {
  tab = tab_with(evening_of("G:D-,C:C-~1~0~0~9~60"))
  tab.click(hole(1, 2, :b))
  tab.type("Bedtime", "12")
  tab.click("Undo")
  expect kept_in(tab)?.code() == "G:D-,C:C-~1~0~0~12~60"

  tab.visit("/#F:A-,C:C-~0~1~0~4~120")
  tab.click("Open it")
  tab.click("Give a bear token")
  tab.click("Undo")
  tab.click("Redo")
  expect kept_in(tab)?.code() == "F:A-,C:C-~0~1~1~4~120"
}
