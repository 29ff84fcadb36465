import test_tabs { BrowserTab, css, open_tab, wait }
import ./page_helpers { FakeSight, FakeSpeaker, bar_time, caption, chords_in, coins, lit_bars }

with test_tabs, Speaker = FakeSpeaker {}, Sight = FakeSight {}

test "the example in README.md runs as shown" {
  set_time_limit(120s)
  tab = open_tab("/")
  expect caption(tab).starts_with("22 bars, 0:39.")
  tab.click("Play")
  wait(bar_time * 3 + 100ms)
  expect tab.is_visible("Wait! I'm thirsty.")
  expect caption(tab) == "Water: Am turns up where C was due. Bar 4 of 22, at 82% volume"
  wait(bar_time * 18)
  expect caption(tab) == "The home chord, at last. Bar 22 of 22, at 38% volume"
  expect tab.count(css(".detour")) == 5 and tab.count(css(".snore")) == 3

  for label in ["Let the toddler press", "Play", "Bear"] { tab.click(label) }
  wait(bar_time * 3 + 100ms)
  expect lit_bars(tab) == [4] and tab.is_visible("Wheeere's Beeear?")
  wait(bar_time * 18)
  expect lit_bars(tab) == [22] and coins(tab, "returned") == [2, 2, 0]
  expect tab.texts(css(".refused")) == List.filled(2, Text("2 handed back: not asked for"))
}

test "the diagram nests each detour inside the lullaby, or inside the detour that it stalls" {
  tab = open_tab("/")
  expect chords_in(tab, ".lullaby > .bar") == "C F G7 C Am Dm G7 C"
  expect chords_in(tab, ".lullaby > .token-water > .bar") == "Am G7 A♭ G7"
  expect chords_in(tab, ".token-water > .token-story > .bar") == "F G7 Dm G7"
  expect chords_in(tab, ".token-story > .token-bear > .bar") == "Am Am Dm Dm G7 G7"
  expect tab.texts(css(".bar.last small")) == ["22"]
}

test "removing the detours leaves the original, and they can be put back" {
  tab = open_tab("/")
  tab.click("Remove the detours")
  expect chords_in(tab, ".bar") == "C F G7 C Am Dm G7 C"
  expect tab.count(css(".detour")) == 0
  tab.click("Remove the detours")
  expect tab.count(css(".bar")) == 22
}

test "the diagram draws each note at its beat and its pitch, and smaller as it gets softer" {
  tab = open_tab("/#G:gd,C:e-~0~1~0~3~80")
  dot = "#bar-0 circle:first-of-type"
  expect tab.count(css(".bar circle")) == 5
  expect (tab.attribute(css(dot), "cx"), tab.attribute(css(dot), "cy"))
    == (some("29%"), some("92%"))
  expect tab.attribute(css("#bar-1 circle:last-of-type"), "cx") == "71%"
  expect tab.attribute(css("#bar-2 circle"), "cy") == "8%"
  expect radius(tab, "#bar-2 circle") < radius(tab, dot)
}

fn radius(tab: BrowserTab, dot: Str) -> F64 {
  tab.attribute(css(dot), "r")?.to_float() else panic("a dot has a radius")
}

test "the bedtime slider keeps up when a shorter song is opened" {
  tab = open_tab("/")
  for song in ["Twinkle, Twinkle", "Just One More"] {
    tab.click("Start from")
    tab.click(song)
  }

  expect tab.value("Bedtime") == "22"
}

test "the longest lullaby fits a phone, and its diagram follows the music" {
  set_time_limit(120s)
  tab = open_tab("/#{"F:AGFA,C:C---,".repeat(15)}G:DEFG,C:C---~4~4~4~80~60")
  tab.set_reduced_motion(true)
  tab.resize(360, 740)
  expect not tab.overflows_horizontally(css("html"))
  tab.click("Play")
  wait(81s)
  expect 150.0 < tab.bounding_box(css("#bar-20")).x < 180.0
}

test "nothing that's pressed at random takes the last chord off the bedtime bar" {
  set_time_limit(300s)
  tab = open_tab("/")
  for _ in 0..8 {
    tab.run_random_steps(10)
    if tab.is_checked("Remove the detours") { tab.click("Remove the detours") }
    expect tab.texts(css(".bar.last > *")).filter(it => it != "") == [tab.value("Bedtime"), "C"]
  }
}

test "nothing is told only to a mouse that hovers" {
  tab = open_tab("/")
  expect tab.count(css("[title]")) == 0
}
