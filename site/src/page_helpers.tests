// The page's fakes, and the ways in which tests use it and read it back. Bars count from 1 here.
import test_tabs { BrowserTab, css, open_tab, wait }
import ./arrangement { Strike }
import ./delivery { Delivery }
import ./evening { Evening }
import ./music { Pitch }
import ./sight { Sight }
import ./songbook { Song }
import ./speaker { Speaker }

// This tells `interrupt` which fake is meant. Each file of tests still provides its own.
with Speaker = FakeSpeaker {}

// The first lullaby has three beats to a bar, at 100 a minute.
pub const bar_time = 1800ms

pub const lit_bar = ".bar[aria-current]"

// `is_paused` is true once the device has paused the latest sound.
pub shared data FakeSpeaker { is_paused: Bool = false }

pub FakeSpeaker is Speaker {
  fn play(edit self, _strikes: [Strike], _delivery: Delivery) -> Speaker.play {
    @is_paused = false
    :playing
  }

  fn revise(self, _strikes: [Strike], _from_bar: Int) -> Speaker.revise { :revised }

  fn hush(self) {}

  // From a fake, :timed_out means "nothing yet".
  fn wait_for_interruption(self) -> Speaker.wait_for_interruption {
    if @is_paused { :interrupted } else { :timed_out }
  }
}

// Everything is always in sight, so no layout is needed.
pub data FakeSight {}

pub FakeSight is Sight {
  fn watch_last_bar(self, _diagram_id: Str, _bar_id: Str) {}

  fn keep_controls_in_place(self) {}
}

// Has the device pause the sound.
pub fn interrupt() {
  Speaker.is_paused = true
  wait(10ms)
}

// What the matches of a selector say, as sentences.
pub fn text_of(tab: BrowserTab, selector: Str) -> Text { tab.texts(css(selector)).join(". ") }

pub fn caption(tab: BrowserTab) -> Text { text_of(tab, ".caption > *") }

pub fn reckoning(tab: BrowserTab) -> Text { text_of(tab, ".reckoning p") }

pub fn alerts(tab: BrowserTab) -> List<Text> { tab.texts(css(".alert")) }

// How many coins of water, story and bear are in the toddler's buttons.
pub fn hand(tab: BrowserTab) -> List<Int> { count_by_token(tab, ".hand .coin") }

// How many of each the bargain shows as "spent", "held" or "returned".
pub fn coins(tab: BrowserTab, kind: Str) -> List<Int> { count_by_token(tab, ".coin.{kind}") }

fn count_by_token(tab: BrowserTab, selector: Str) -> List<Int> {
  ["water", "story", "bear"].map(token => tab.count(css(".token-{token} {selector}")))
}

// The chords of the diagram's bars that match a selector.
pub fn chords_in(tab: BrowserTab, bars: Str) -> Text { tab.texts(css("{bars} > b")).join(" ") }

// Their numbers, with each run shortened, as in "8-9 12".
pub fn bars_in(tab: BrowserTab, bars: Str) -> Text {
  var runs = List<(Int, Int)>()
  for bar in numbers_of(tab, bars) {
    if runs.last()?.1 == bar - 1 { runs[runs.size - 1].1 = bar } else { runs.push((bar, bar)) }
  }

  runs.map(((first, last)) => if first == last { "{first}" } else { "{first}-{last}" }).join(" ")
}

pub fn lit_bars(tab: BrowserTab) -> List<Int> { numbers_of(tab, lit_bar) }

pub fn numbers_of(tab: BrowserTab, bars: Str) -> List<Int> {
  tab.texts(css("{bars} > small")).map(it => it.to_int() else panic("a bar has a number"))
}

pub fn hole(bar: Int, beat: Int, pitch: Pitch) -> Text {
  css("#beat-{bar - 1}-{beat - 1} [data-pitch={pitch.name}]")
}

// The notes that the editor shows in a bar.
pub fn notes_in(tab: BrowserTab, bar: Int) -> Text {
  beats = tab.count(css("[aria-label='Bar {bar}'] .beat"))
  punched = List.filled_by(beats, beat => {
    Pitch.all.first_where(
      pitch => tab.count(css("#beat-{bar - 1}-{beat} .punched[data-pitch={pitch.name}]")) == 1
    )
  })

  punched.map(note => "{note?.letter else '-'}").join("")
}

pub fn start_from(tab: BrowserTab, song: Song) {
  tab.click("Start from")
  tab.click(song.title)
}

// A tab in which this evening has been saved.
pub fn tab_with(evening: Evening) -> BrowserTab {
  tab = open_tab("/")
  tab.store(:local, "evening", "\"{evening.code()}\"")
  tab
}

pub fn kept_in(tab: BrowserTab) -> Evening? {
  Evening.from_code((try tab.stored(:local, "evening")).replace("\"", ""))
}
