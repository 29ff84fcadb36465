import test_tabs { css, open_tab }
import ./helpers { chords_in }

with test_tabs

test "the diagram nests each detour inside the lullaby, or inside the detour that it stalls" {
  tab = open_tab("/")
  expect chords_in(tab, ".lullaby > .bar") == "C F G7 C Am Dm G7 C"
  expect chords_in(tab, ".lullaby > .token-water > .bar") == "Am G7 A♭ G7"
  expect chords_in(tab, ".token-water > .token-story > .bar") == "F G7 Dm G7"
  expect chords_in(tab, ".token-story > .token-bear > .bar") == "Am Am Dm Dm G7 G7"
  expect tab.texts(css(".bar.last small")) == ["22"]
}

test "removing the detours leaves the original, and they can be put back" {
  tab = open_tab("/")
  tab.click("Remove the detours")
  expect chords_in(tab, ".bar") == "C F G7 C Am Dm G7 C"
  expect tab.count(css(".detour")) == 0
  tab.click("Remove the detours")
  expect tab.count(css(".bar")) == 22
}
