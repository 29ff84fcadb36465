// The first lullaby, with time to spare.
import test_tabs { BrowserTab, css, open_tab, wait }
import ./page_helpers {
  FakeSight, FakeSpeaker, bar_time, bars_in, caption, chords_in, numbers_of, reckoning,
}
import ./sight { Sight }
import ./speaker { Speaker }

with test_tabs, Speaker = FakeSpeaker {}, Sight = FakeSight {}

fn with_bedtime(bedtime: Int) -> BrowserTab {
  tab = open_tab("/")
  tab.type("Bedtime", "{bedtime}")
  tab
}

// The diagram's outermost boxes, each with its name and its bars.
fn outline(tab: BrowserTab) -> Text {
  names = tab.texts(css(".diagram > .box > .title:first-child"))
  names.map(name => "{name} {bars_in(tab, "[aria-label='{name}'] .bar")}").join(", ")
}

const three_verses = "Rocking 1-3, Verse 1 4-11, Verse 2 12-19, Verse 3 20-27, The lullaby 28-50"

test "a verse comes only once the whole tune fits the spare bars" {
  set_time_limit(120s)
  expect outline(open_tab("/")) == "The lullaby 1-22"
  expect outline(with_bedtime(30)) == "Rocking 1-7, The lullaby 8-30"
  expect outline(with_bedtime(31)) == "Verse 1 1-8, The lullaby 9-31"
}

test "three verses come after the rocking, and leave the detours where they were" {
  set_time_limit(120s)
  tab = with_bedtime(50)
  expect outline(tab) == three_verses
  for verse in 1..=3 {
    expect chords_in(tab, "[aria-label='Verse {verse}'] > .bar") == "C F G7 C Am Dm G7 C"
  }

  expect numbers_of(tab, ".token-water > .bar")[..2] == [31, 32]
  expect chords_in(tab, ":is(#bar-30, #bar-31)") == "Am G7"
  tab.click("Play from bar 50, C")
  expect caption(tab) == "The home chord, at last. Bar 50 of 50, at 38% volume"
}

test "the caption names the verse, and the toddler is still awake at its end" {
  set_time_limit(120s)
  tab = with_bedtime(50)
  tab.click("Play from bar 11, C")
  expect caption(tab) == "Verse 1. Bar 11 of 50, at 100% volume"
  expect tab.attribute(css(".nursery > svg"), "aria-label") == "A toddler lies in bed, listening"
  wait(bar_time + 10ms)
  expect caption(tab) == "Verse 2. Bar 12 of 50, at 100% volume"
}

test "the verses give way to the tokens" {
  set_time_limit(120s)
  tab = with_bedtime(31)
  tab.click("Give a bear token")
  expect outline(tab) == "Rocking 1-4, The lullaby 5-31" and tab.count(css(".detour .bar")) == 19
  for _ in 0..2 { tab.click("Take a bear token") }
  expect outline(tab) == "Rocking 1-6, Verse 1 7-14, The lullaby 15-31"
  expect tab.count(css(".detour .bar")) == 9
}

test "a press during a verse stalls the lullaby, and no verse" {
  set_time_limit(120s)
  tab = with_bedtime(50)
  opening = chords_in(tab, ":is(.rocking, .verse) > .bar")
  tab.click("Let the toddler press")
  expect outline(tab) == three_verses and bars_in(tab, ".waiting .bar") == "35-49"
  tab.click("Play")
  wait(bar_time * 4 + 10ms)
  expect caption(tab) == "Verse 1. Bar 5 of 50, at 100% volume"
  tab.click("Bear")
  expect outline(tab) == three_verses and chords_in(tab, ":is(.rocking, .verse) > .bar") == opening
  expect chords_in(tab, ".detour > .bar") == "F F G7 G7" and bars_in(tab, ".detour .bar") == "31-34"
  expect bars_in(tab, ".waiting .bar") == "39-49"
  expect reckoning(tab)
    == "8 bars of lullaby + 4 of stalling + 11 of waiting + 24 of verses"
      + " + 3 to spare, for rocking first"
  tab.click("Play from bar 31, F")
  expect caption(tab) == "Bear: 2 bars stretched into 4. Bar 31 of 50, at 82% volume"
}

test "the latest bedtime has seven verses of the first lullaby, or one of Twinkle" {
  set_time_limit(120s)
  tab = with_bedtime(80)
  expect outline(tab)
    == "Rocking 1, Verse 1 2-9, Verse 2 10-17, Verse 3 18-25, Verse 4 26-33, "
      + "Verse 5 34-41, Verse 6 42-49, Verse 7 50-57, The lullaby 58-80"
  for label in ["Start from", "Twinkle, Twinkle", "Open it"] { tab.click(label) }
  tab.type("Bedtime", "80")
  expect outline(tab) == "Rocking 1-15, Verse 1 16-39, The lullaby 40-80"
}

test "removing the detours removes the verses too" {
  set_time_limit(120s)
  tab = with_bedtime(50)
  tab.click("Remove the detours")
  expect outline(tab) == "The lullaby 1-8"
}
