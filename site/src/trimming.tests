import test_tabs { BrowserTab, css, open_tab }
import ./evening { Evening }
import ./helpers { Sketch, evening_of, tune_of }
import ./notation
import ./page_helpers { FakeSight, FakeSpeaker, hole, kept_in, notes_in, start_from, tab_with }
import ./plan { Tokens }
import ./sight { Sight }
import ./songbook { Song, usual_tokens }
import ./speaker { Speaker }

with test_tabs, Speaker = FakeSpeaker {}, Sight = FakeSight {}

fn beats_and_notes(tab: BrowserTab) -> (Text, Int) {
  (tab.value("Beats"), tab.count(css(".punched")))
}

fn questions(tab: BrowserTab) -> List<Text> { tab.texts(css("dialog h2")) }

test "trying fewer beats and going back doesn't lose notes without a word" {
  tab = open_tab("/")
  tab.type("Beats", "2")
  tab.press("escape")
  tab.type("Beats", "3")
  tab.reload()
  expect beats_and_notes(tab) == ("three", 17)
}

// Counts the letters that are saved for a tune's notes, so it shares nothing with the page's count.
fn saved_notes(tune: Tune) -> Int {
  notation.write_bars(tune.bars)
    .split(',')
    .list()
    .sum(bar => { bar[bar.size - tune.meter.beats..].replace("-", "").size })
}

fn expect_no_note_lost_unasked(tune: Tune, meter: Meter) {
  mine = Evening { tune, tokens: Tokens {}, bedtime: 2, tempo: 60 }
  var wanted = copy mine
  wanted.tune.set_meter(meter)
  lost = saved_notes(mine.tune) - saved_notes(wanted.tune)

  tab = tab_with(mine)
  tab.type("Beats", meter.label)
  if lost > 0 {
    notes = if lost == 1 { "1 note" } else { "{lost} notes" }
    expect kept_in(tab)?.code() == mine.code()
    expect questions(tab) == ["Changing to {meter.beats} beats drops {notes}."]
    tab.click("Drop them")
  }

  expect kept_in(tab)?.code() == wanted.code() and tab.count(css("dialog")) == 0
}

test "no change of beats loses a note until the parent agrees to just that many" (
  sketch: Sketch,
  meter: Meter,
) {
  set_time_limit(300s)
  expect_no_note_lost_unasked(sketch.tune(), meter)
}

test "a note on the very last beat is asked about, from any meter to any other" {
  set_time_limit(120s)
  gaps = "-".repeat(each(Meter.all).beats - 1)
  expect_no_note_lost_unasked(tune_of("G:D{gaps},C:{gaps}C"), each(Meter.all))
}

test "keeping the notes, or closing the question, changes nothing" {
  set_time_limit(120s)
  tab = open_tab("/")
  tab.type("Beats", "2")
  expect questions(tab) == ["Changing to 2 beats drops 6 notes."] and tab.is_focused("Keep them")
  if each(true, false) { tab.click("Keep them") } else { tab.press("escape") }
  expect beats_and_notes(tab) == ("three", 17) and questions(tab) == []
  expect tab.is_disabled("Undo") and tab.is_focused("Beats")
  tab.reload()
  expect beats_and_notes(tab) == ("three", 17)
}

test "dropping the notes is one step for Undo" {
  tab = open_tab("/")
  for answer in ["Keep them", "Drop them"] {
    tab.type("Beats", "2")
    tab.click(answer)
  }

  expect beats_and_notes(tab) == ("two", 11)
  tab.click("Undo")
  expect beats_and_notes(tab) == ("three", 17) and tab.is_disabled("Undo")
}

test "fewer beats ask only if notes would go" {
  tab = open_tab("/")
  for beats in ["4", "3"] {
    tab.type("Beats", beats)
    expect questions(tab) == []
  }

  expect beats_and_notes(tab) == ("three", 17)
  start_from(tab, :brahms)
  tab.type("Beats", "4")
  expect questions(tab) == ["Changing to 4 beats drops 27 notes."]
  tab.press("escape")
  expect tab.value("Beats") == "six" and kept_in(tab) == Song.brahms.evening(usual_tokens)
}

test "the key for Undo doesn't change the tune behind the question" {
  tab = open_tab("/")
  tab.click(hole(4, 3, :f))
  tab.type("Beats", "2")
  tab.press("ctrl+z")
  expect questions(tab) == ["Changing to 2 beats drops 7 notes."] and notes_in(tab, 4) == "E-F"
}

test "the question about notes closes for good if the tune changes meanwhile" {
  set_time_limit(120s)
  (tab, other) = (open_tab("/"), open_tab("/"))
  start_from(tab, :brahms)
  tab.type("Beats", "4")
  expect questions(tab).size == 1
  if each(true, false) {
    other.click(hole(2, 6, :f))
  } else {
    tab.visit("/#{Song.own.evening(usual_tokens).code()}")
  }

  expect questions(tab) == [] and tab.value("Beats") != "four"
  tab.store(:local, "evening", "\"{Song.brahms.evening(usual_tokens).code()}\"")
  expect questions(tab) == [] and tab.value("Beats") == "six"
}

test "the question outlasts another tab's change of tokens, and dropping the notes keeps that" {
  (tab, other) = (open_tab("/"), open_tab("/"))
  tab.type("Beats", "2")
  other.click("Give a bear token")
  tab.click("Drop them")
  expect beats_and_notes(other) == ("two", 11) and kept_in(tab)?.tokens.bear == 2
}

test "a note from another tab isn't dropped, even before this one has heard of it" {
  written = "G:DDD,C:C-C~0~0~0~2~60"
  tab = tab_with(evening_of("G:DDD,C:C--~0~0~0~2~60"))
  tab.type("Beats", "2")
  tab.store(:local, "evening", "\"{written}\"", is_heard: false)
  tab.click("Drop them")
  expect kept_in(tab)?.code() == written and questions(tab) == []
}

test "a note that this tab hasn't heard of is counted" {
  tab = tab_with(evening_of("G:D--,C:C--~0~0~0~2~60"))
  tab.store(:local, "evening", "\"G:D--,C:C-C~0~0~0~2~60\"", is_heard: false)
  tab.type("Beats", "2")
  expect questions(tab) == ["Changing to 2 beats drops 1 note."]
}

test "a note that couldn't be saved survives a change of beats" {
  tab = tab_with(evening_of("G:D-D,C:C--~0~0~0~2~60"))
  tab.set_storage_full(true)
  tab.click(hole(1, 2, :f))
  tab.type("Beats", "4")
  expect notes_in(tab, 1) == "DFD-"
  tab.type("Beats", "2")
  tab.click("Drop them")
  expect notes_in(tab, 1) == "DF"
}
