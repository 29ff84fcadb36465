import test_tabs { BrowserTab, css, open_tab }
import ./helpers { Sketch, evening_of, tune_of }
import ./music { Pitch }
import ./notation
import ./page_helpers { FakeSight, FakeSpeaker, hole, notes_in }
import ./plan { Tokens }
import ./sight { Sight }
import ./speaker { Speaker }

with test_tabs, Speaker = FakeSpeaker {}, Sight = FakeSight {}

// What a parent may have made. It's a song with one thing changed, or a lullaby of their own.
type Work =
  | new_tune(Song, Sketch)
  | later_bedtime(Song)
  | faster_tempo(Song)
  | everything(Sketch, Tokens, Bedtime, Tempo)

fn Work.evening(self) -> Evening {
  match self {
    :new_tune(song, sketch) => Evening { ..song.evening(usual_tokens), tune: sketch.tune() }
    :later_bedtime(song) => Evening { ..song.evening(usual_tokens), bedtime: song.bedtime + 1 }
    :faster_tempo(song) => Evening { ..song.evening(usual_tokens), tempo: song.tempo + 4 }
    :everything(sketch, tokens, bedtime, tempo) => Evening {
      tune: sketch.tune(),
      tokens,
      bedtime,
      tempo,
    }
  }
}

// Every way of putting another lullaby in its place.
type Opening = from_menu(Song) | from_link(Song, Tokens)

fn Opening.begin(self, tab: BrowserTab) {
  match self {
    :from_menu(song) => {
      tab.click("Start from")
      tab.click(song.title)
    }
    :from_link(song, tokens) => tab.visit("/#{song.evening(tokens).code()}")
  }
}

fn Opening.evening(self, current: Evening) -> Evening {
  match self {
    :from_menu(song) => song.evening(current.tokens)
    :from_link(song, tokens) => song.evening(tokens)
  }
}

fn tab_with(evening: Evening) -> BrowserTab {
  tab = open_tab("/")
  tab.store(:local, "evening", "\"{evening.code()}\"")
  tab
}

fn kept_in(tab: BrowserTab) -> Evening? {
  Evening.from_code((try tab.stored(:local, "evening")).replace("\"", ""))
}

test "picking a song doesn't erase the parent's own tune without a question" {
  tab = open_tab("/")
  tab.click(hole(1, 2, :f))
  tab.click("Start from")
  tab.click("A blank strip")
  tab.reload()
  expect notes_in(tab, 1) == "EFG"
}

test "any work of the parent's counts as lost, whatever is opened over it" (
  work: Work,
  opening: Opening,
) {
  expect loses_work(work.evening(), opening.evening(work.evening()))
}

test "nothing takes the place of the parent's work until they agree" {
  set_time_limit(300s)
  sketch = Sketch { meter: :four, bars: [] }
  work: Work = each(
    Work.new_tune(:own, sketch),
    :later_bedtime(:twinkle),
    :faster_tempo(:brahms),
    :everything(sketch, Tokens { bear: 3 }, 9, 60),
  )

  opening = each(Opening.from_menu(:brahms), :from_link(:blank, Tokens { water: 1 }))
  mine = work.evening()
  tab = tab_with(mine)
  opening.begin(tab)
  expect kept_in(tab) == mine
  tab.click("Keep mine")
  expect kept_in(tab) == mine and tab.count(css("dialog")) == 0

  opening.begin(tab)
  tab.click("Open it")
  expect kept_in(tab) == opening.evening(mine) and tab.count(css("dialog")) == 0
}

test "a song that the parent hasn't changed is replaced without a question" {
  set_time_limit(120s)
  tab = tab_with(Song.blank.evening(Tokens { bear: 3 }))
  for song in Song.all {
    Opening.from_menu(song).begin(tab)
    expect kept_in(tab) == song.evening(Tokens { bear: 3 }) and tab.count(css("dialog")) == 0
  }
}

test "a link asks before it replaces just the tokens, but not if it's the same lullaby" {
  tab = tab_with(Song.own.evening(Tokens { bear: 3 }))
  Opening.from_link(:own, Tokens { bear: 3 }).begin(tab)
  expect tab.count(css("dialog")) == 0
  Opening.from_link(:own, usual_tokens).begin(tab)
  expect tab.count(css("dialog")) == 1
}

test "Undo brings back the tokens, the bedtime and the tempo that a link replaced" {
  tab = tab_with(evening_of("F:A-,G:D-,C:C-~3~0~2~30~60"))
  tab.visit("/#G:D-,C:C-~1~0~0~4~120")
  tab.click("Open it")
  tab.click("Undo")
  expect kept_in(tab)?.code() == "F:A-,G:D-,C:C-~3~0~2~30~60"
}

// The links have one of two short tunes, so that some of them change only the bargain.
type Step = open_link(is_longer: Bool, Tokens, Bedtime, Tempo) | write(Pitch) | add_bar

fn Step.carry_out(self, tab: BrowserTab) {
  match self {
    :open_link(is_longer, tokens, bedtime, tempo) => {
      tune = tune_of(if is_longer { "F:A-,G:D-,C:C-" } else { "G:D-,C:C-" })
      tab.visit("/#{Evening { tune, tokens, bedtime, tempo }.code()}")
      if tab.is_visible("Open it") { tab.click("Open it") }
    }
    :write(pitch) => tab.click(hole(1, 1, pitch))
    :add_bar => tab.click("Add a bar")
  }
}

test "Undo goes back through every evening exactly as it was, and Redo goes forward again" (
  steps: (Step, Step, Step),
) {
  set_time_limit(300s)
  tab = tab_with(evening_of("G:D-,C:C-~1~2~3~9~60"))
  var evenings: List<Evening?> = [kept_in(tab)]
  for step in [steps.0, steps.1, steps.2] {
    step.carry_out(tab)
    if kept_in(tab) != evenings[evenings.size - 1] { evenings.push(kept_in(tab)) }
  }

  for earlier in reverse evenings[..evenings.size - 1] {
    tab.click("Undo")
    expect kept_in(tab) == earlier
  }

  expect tab.is_disabled("Undo")
  for later in evenings[1..] {
    tab.click("Redo")
    expect kept_in(tab) == later
  }
}

test "undoing a note leaves the bargain that was made since, and Redo keeps one after a link" {
  tab = tab_with(evening_of("G:D-,C:C-~1~0~0~9~60"))
  tab.click(hole(1, 2, :b))
  tab.type("Bedtime", "12")
  tab.click("Undo")
  expect kept_in(tab)?.code() == "G:D-,C:C-~1~0~0~12~60"

  tab.visit("/#F:A-,C:C-~0~1~0~4~120")
  tab.click("Open it")
  tab.click("Give a bear token")
  tab.click("Undo")
  tab.click("Redo")
  expect kept_in(tab)?.code() == "F:A-,C:C-~0~1~1~4~120"
}

test "a saved lullaby that can't be read is reported, and isn't erased by the next edit" {
  warning = "Your saved lullaby couldn't be read, so this one stands in for it."
  damaged = each("\"G:D-,C:C-~5~0~0~4~80\"", "\"G:D-,C:C\"", "G:D-,C")
  tab = open_tab("/")
  expect not tab.is_visible(warning)
  tab.store(:local, "evening", damaged)
  tab.reload()
  was_reported = tab.is_visible(warning)
  tab.click(hole(1, 2, :f))
  expect tab.stored(:local, "evening.unread") == damaged and was_reported
  expect notes_in(tab, 1) == "EFG" and not tab.is_visible(warning)
}

fn beats_and_notes(tab: BrowserTab) -> (Text, Int) {
  (tab.value("Beats"), tab.count(css(".punched")))
}

fn questions(tab: BrowserTab) -> List<Text> { tab.texts(css("dialog h2")) }

test "trying fewer beats and going back doesn't lose notes without a word" {
  tab = open_tab("/")
  tab.type("Beats", "2")
  tab.press("escape")
  tab.type("Beats", "3")
  tab.reload()
  expect beats_and_notes(tab) == ("three", 17)
}

// Counts the letters that are saved for a tune's notes, so it shares nothing with the page's count.
fn saved_notes(tune: Tune) -> Int {
  notation.write_bars(tune.bars)
    .split(',')
    .list()
    .sum(bar => { bar[bar.size - tune.meter.beats..].replace("-", "").size })
}

fn expect_no_note_lost_unasked(tune: Tune, meter: Meter) {
  mine = Evening { tune, tokens: Tokens {}, bedtime: 2, tempo: 60 }
  var wanted = copy mine
  wanted.tune.set_meter(meter)
  lost = saved_notes(mine.tune) - saved_notes(wanted.tune)

  tab = tab_with(mine)
  tab.type("Beats", meter.label)
  if lost > 0 {
    notes = if lost == 1 { "1 note" } else { "{lost} notes" }
    expect kept_in(tab)?.code() == mine.code()
    expect questions(tab) == ["Changing to {meter.beats} beats drops {notes}."]
    tab.click("Drop them")
  }

  expect kept_in(tab)?.code() == wanted.code() and tab.count(css("dialog")) == 0
}

test "no change of beats loses a note until the parent agrees to just that many" (
  sketch: Sketch,
  meter: Meter,
) {
  set_time_limit(300s)
  expect_no_note_lost_unasked(sketch.tune(), meter)
}

test "a note on the very last beat is asked about, from any meter to any other" {
  set_time_limit(120s)
  gaps = "-".repeat(each(Meter.all).beats - 1)
  expect_no_note_lost_unasked(tune_of("G:D{gaps},C:{gaps}C"), each(Meter.all))
}

test "keeping the notes, or closing the question, changes nothing" {
  set_time_limit(120s)
  tab = open_tab("/")
  tab.type("Beats", "2")
  expect questions(tab) == ["Changing to 2 beats drops 6 notes."] and tab.is_focused("Keep them")
  if each(true, false) { tab.click("Keep them") } else { tab.press("escape") }
  expect beats_and_notes(tab) == ("three", 17) and questions(tab) == []
  expect tab.is_disabled("Undo") and tab.is_focused("Beats")
  tab.reload()
  expect beats_and_notes(tab) == ("three", 17)
}

test "dropping the notes is one step for Undo" {
  tab = open_tab("/")
  for answer in ["Keep them", "Drop them"] {
    tab.type("Beats", "2")
    tab.click(answer)
  }

  expect beats_and_notes(tab) == ("two", 11)
  tab.click("Undo")
  expect beats_and_notes(tab) == ("three", 17) and tab.is_disabled("Undo")
}

test "fewer beats ask only if notes would go" {
  tab = open_tab("/")
  for beats in ["4", "3"] {
    tab.type("Beats", beats)
    expect questions(tab) == []
  }

  expect beats_and_notes(tab) == ("three", 17)
  Opening.from_menu(:brahms).begin(tab)
  tab.type("Beats", "4")
  expect questions(tab) == ["Changing to 4 beats drops 27 notes."]
  tab.press("escape")
  expect tab.value("Beats") == "six" and kept_in(tab) == Song.brahms.evening(usual_tokens)
}

test "the key for Undo doesn't change the tune behind the question" {
  tab = open_tab("/")
  tab.click(hole(4, 3, :f))
  tab.type("Beats", "2")
  tab.press("ctrl+z")
  expect questions(tab) == ["Changing to 2 beats drops 7 notes."] and notes_in(tab, 4) == "E-F"
}

test "the question about notes closes for good if the tune changes meanwhile" {
  set_time_limit(120s)
  (tab, other) = (open_tab("/"), open_tab("/"))
  Opening.from_menu(:brahms).begin(tab)
  tab.type("Beats", "4")
  expect questions(tab).size == 1
  if each(true, false) {
    other.click(hole(2, 6, :f))
  } else {
    Opening.from_link(:own, usual_tokens).begin(tab)
  }

  expect questions(tab) == [] and tab.value("Beats") != "four"
  tab.store(:local, "evening", "\"{Song.brahms.evening(usual_tokens).code()}\"")
  expect questions(tab) == [] and tab.value("Beats") == "six"
}

test "the question outlasts another tab's change of tokens, and dropping the notes keeps that" {
  (tab, other) = (open_tab("/"), open_tab("/"))
  tab.type("Beats", "2")
  other.click("Give a bear token")
  tab.click("Drop them")
  expect beats_and_notes(other) == ("two", 11) and kept_in(tab)?.tokens.bear == 2
}

test "a note from another tab isn't dropped, even before this one has heard of it" {
  written = "G:DDD,C:C-C~0~0~0~2~60"
  tab = tab_with(evening_of("G:DDD,C:C--~0~0~0~2~60"))
  tab.type("Beats", "2")
  tab.store(:local, "evening", "\"{written}\"", is_heard: false)
  tab.click("Drop them")
  expect kept_in(tab)?.code() == written and questions(tab) == []
}

test "a note that this tab hasn't heard of is counted" {
  tab = tab_with(evening_of("G:D--,C:C--~0~0~0~2~60"))
  tab.store(:local, "evening", "\"G:D--,C:C-C~0~0~0~2~60\"", is_heard: false)
  tab.type("Beats", "2")
  expect questions(tab) == ["Changing to 2 beats drops 1 note."]
}

test "a note that couldn't be saved survives a change of beats" {
  tab = tab_with(evening_of("G:D-D,C:C--~0~0~0~2~60"))
  tab.set_storage_full(true)
  tab.click(hole(1, 2, :f))
  tab.type("Beats", "4")
  expect notes_in(tab, 1) == "DFD-"
  tab.type("Beats", "2")
  tab.click("Drop them")
  expect notes_in(tab, 1) == "DF"
}
