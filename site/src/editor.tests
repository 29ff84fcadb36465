import test_tabs { BrowserTab, css, open_tab }
import ./music { Pitch }
import ./page_helpers { FakeSight, FakeSpeaker, chords_in, hole, notes_in }
import ./sight { Sight }
import ./speaker { Speaker }

with test_tabs, Speaker = FakeSpeaker {}, Sight = FakeSight {}

fn endings(tab: BrowserTab) -> List<Text> { tab.texts(css(".ending .number")) }

test "a press puts a note on a beat and sounds it, and a second press takes it away" {
  tab = open_tab("/")
  expect notes_in(tab, 1) == "E-G"
  tab.click(hole(1, 2, :high_c))
  tab.click(hole(1, 3, :low_a))
  expect notes_in(tab, 1) == "Eca" and Speaker.play.calls.size == 2
  tab.click(hole(1, 2, :high_c))
  expect notes_in(tab, 1) == "E-a" and Speaker.play.calls.size == 2
}

test "a melody can be typed, across bar lines" {
  tab = open_tab("/")
  tab.focus("Bar 1, beat 1")
  for key in ["c", "b", "space", "d", "x", "up", "down", "down", "right", "backspace"] {
    tab.press(key)
  }

  expect notes_in(tab, 1) == "Cb-" and notes_in(tab, 2) == "Db-"
  expect tab.is_focused("Bar 2, beat 3")
}

test "Left goes back a beat, and a shortcut's letter isn't taken for a note" {
  tab = open_tab("/")
  tab.focus("Bar 2, beat 1")
  for key in ["left", "f", "ctrl+c"] { tab.press(key) }
  expect notes_in(tab, 1) == "E-F" and notes_in(tab, 2) == "A-c"
  tab.press("ctrl+z")
  expect notes_in(tab, 1) == "E-G"
  tab.press("ctrl+shift+z")
  expect notes_in(tab, 1) == "E-F"
}

test "Up and Down stop at the strip's edges, Delete stays on its beat, and a dash moves on" {
  tab = open_tab("/")
  tab.focus("Bar 1, beat 1")
  for _ in 0..9 { tab.press("up") }
  expect notes_in(tab, 1) == "e-G"
  for _ in 0..14 { tab.press("down") }
  expect notes_in(tab, 1) == "g-G"
  tab.press("delete")
  expect notes_in(tab, 1) == "--G" and tab.is_focused("Bar 1, beat 1")
  tab.press("-")
  expect notes_in(tab, 1) == "--G" and tab.is_focused("Bar 1, beat 2")
}

test "a chord that's picked is sounded" {
  tab = open_tab("/")
  tab.type("Chord of bar 2", "Dm")
  expect Speaker.play.calls[0].args.strikes.map(it => it.key) == [50, 57, 62, 65]
}

test "the endings follow the notes and the chords, and the detours follow the endings" {
  tab = open_tab("/")
  expect endings(tab) == ["4 ending", "8 ending"]
  tab.click(hole(4, 2, :f))
  expect endings(tab) == ["8 ending"] and tab.count(css(".lullaby > .detour")) == 1
  tab.type("Chord of bar 7", "Em")
  expect endings(tab) == [] and tab.count(css(".detour")) == 0
  expect chords_in(tab, ".lullaby .bar") == "C F G7 C Am Dm Em C"
  expect tab.is_visible("1 handed back: no ending to stall")
  expect tab.is_disabled("Chord of bar 8")
}

test "edits can be undone and redone, even a change of meter that drops notes" {
  tab = open_tab("/")
  expect tab.is_disabled("Undo")
  tab.type("Beats", "2")
  tab.click("Drop them")
  tab.click("Remove the last bar")
  expect notes_in(tab, 3) == "BG" and tab.is_visible("7 bars")
  tab.click("Undo")
  tab.press("ctrl+z")
  expect notes_in(tab, 3) == "BGF"
    and tab.value("Chord of bar 7") == "g7"
    and tab.is_disabled("Undo")
  tab.click("Redo")
  expect notes_in(tab, 3) == "BG"
}

test "a tune that outgrows its bedtime pushes bedtime to its last bar, until that's undone" {
  tab = open_tab("/")
  tab.type("Bedtime", "8")
  tab.click("Add a bar")
  expect tab.is_visible("Bedtime is bar 9") and tab.count(css(".bar")) == 9
  tab.click("Undo")
  expect tab.is_visible("Bedtime is bar 8") and tab.count(css(".bar")) == 8
}

test "the keyboard can still reach the melody after its cursor's bar is removed" {
  tab = open_tab("/")
  tab.focus("Bar 8, beat 3")
  tab.click("Remove the last bar")
  expect tab.attribute("Bar 7, beat 3", "tabindex") == "0"
}

test "each ending is listed with what fits there" {
  tab = open_tab("/")
  expect tab.texts(css(".findings li > *")) == [
    "Bar 4: G7 → C", "surprise with Am", "repeat 1 or 2 bars", "stretch 1 or 2 bars",
    "Bar 8: G7 → C", "surprise with A♭, Am or F", "repeat 1, 2 or 3 bars", "stretch 1, 2 or 3 bars",
  ]
}

test "a bar that clashes can't open a detour, until a chord is suggested for it" {
  tab = open_tab("/")
  tab.click(hole(3, 1, :a))
  expect tab.count(css(".clashes")) == 1 and tab.is_visible("repeat 2 bars")
  tab.click("Suggest chords")
  expect tab.count(css(".clashes")) == 0 and tab.value("Chord of bar 3") == "f"
}

test "the page explains a dashed chord for as long as there is one" {
  hint = "A dashed chord doesn't hold its bar's first note. "
    + "It will play, but no detour can open with it."
  tab = open_tab("/")
  tab.click(hole(3, 1, :a))
  expect tab.is_visible(hint)
  tab.click("Undo")
  expect not tab.is_visible(hint)
}

test "starting from another song keeps the tokens, and Undo brings back the parent's own tune" {
  tab = open_tab("/")
  tab.click(hole(1, 2, :f))
  tab.click("Give a bear token")
  tab.click("Start from")
  tab.click("Twinkle, Twinkle")
  tab.click("Open it")
  expect endings(tab) == ["4 ending", "8 ending", "20 ending", "24 ending"]
  expect tab.is_visible("Bedtime is bar 38") and tab.count(css(".detour.token-bear")) == 2
  tab.click("Undo")
  expect notes_in(tab, 1) == "EFG" and tab.value("Bedtime") == "22" and tab.value("Tempo") == "100"
}

test "the shaded rows are the notes of the bar's chord" {
  tab = open_tab("/")
  shaded =
    Pitch.all.filter(pitch => tab.count(css("#beat-1-0 .in-chord[data-pitch={pitch.name}]")) == 1)
  expect shaded == [:low_a, :c, :f, :a, :high_c]
}

test "six quick beats take as long as three" {
  tab = open_tab("/")
  tab.type("Beats", "6 quick")
  expect tab.is_visible("22 bars, 0:39")
}

fn listed_endings(tab: BrowserTab) -> List<Text> { tab.texts(css(".findings b")) }

fn advice(tab: BrowserTab) -> List<Text> {
  tab.texts(css("[aria-label='Write the lullaby'] h3 ~ p"))
}

const cannot_stall = "The last chord can't be put off, because nothing leads home to it."

test "a tune may end G, C, C, and the page says how to make its last chord one to put off" {
  tab = open_tab("/")
  expect advice(tab) == []
  tab.click("Add a bar")
  expect listed_endings(tab) == ["Bar 4: G7 → C", "Bar 8: G7 → C"]
  expect advice(tab) == ["{cannot_stall} Give bar 8 the chord G, G7 or F."]
  expect tab.count(css(".bar")) == 22 and chords_in(tab, ".bar").ends_with(" G7 C C")

  chord = each("F", "G", "G7")
  tab.type("Chord of bar 8", chord)
  expect advice(tab) == [] and listed_endings(tab) == ["Bar 4: G7 → C", "Bar 9: {chord} → C"]
}

test "a tune with no ending at all gets only the advice for that" {
  tab = open_tab("/")
  tab.click("Remove the last bar")
  expect tab.count(css("dialog")) == 0 and listed_endings(tab) == ["Bar 4: G7 → C"]
  expect advice(tab) == ["{cannot_stall} Give bar 6 the chord G, G7 or F."]
  tab.type("Chord of bar 3", "Em")
  expect advice(tab) == [
    "Nowhere yet, so there's nothing to put off. Give bar 6 the chord G, G7 or F, which lead home to C.",
  ]
}
