import test_tabs { BrowserTab, css, open_tab }
import ./evening { Tempo }
import ./helpers { Sketch }
import ./page_helpers { FakeSight, FakeSpeaker, hole, kept_in, notes_in, start_from, tab_with }
import ./plan { Bedtime, Tokens }
import ./sight { Sight }
import ./songbook { Song, usual_tokens }
import ./speaker { Speaker }

with test_tabs, Speaker = FakeSpeaker {}, Sight = FakeSight {}

// What a parent may have made. It's a song with one thing changed, or a lullaby of their own.
type Work =
  | new_tune(Song, Sketch)
  | later_bedtime(Song)
  | faster_tempo(Song)
  | everything(Sketch, Tokens, Bedtime, Tempo)

fn Work.evening(self) -> Evening {
  match self {
    :new_tune(song, sketch) => Evening { ..song.evening(usual_tokens), tune: sketch.tune() }
    :later_bedtime(song) => Evening { ..song.evening(usual_tokens), bedtime: song.bedtime + 1 }
    :faster_tempo(song) => Evening { ..song.evening(usual_tokens), tempo: song.tempo + 4 }
    :everything(sketch, tokens, bedtime, tempo) => Evening {
      tune: sketch.tune(),
      tokens,
      bedtime,
      tempo,
    }
  }
}

// Every way of putting another lullaby in its place.
type Opening = from_menu(Song) | from_link(Song, Tokens)

fn Opening.begin(self, tab: BrowserTab) {
  match self {
    :from_menu(song) => start_from(tab, song)
    :from_link(song, tokens) => tab.visit("/#{song.evening(tokens).code()}")
  }
}

fn Opening.evening(self, current: Evening) -> Evening {
  match self {
    :from_menu(song) => song.evening(current.tokens)
    :from_link(song, tokens) => song.evening(tokens)
  }
}

test "picking a song doesn't erase the parent's own tune without a question" {
  tab = open_tab("/")
  tab.click(hole(1, 2, :f))
  start_from(tab, :blank)
  tab.reload()
  expect notes_in(tab, 1) == "EFG"
}

test "any work of the parent's counts as lost, whatever is opened over it" (
  work: Work,
  opening: Opening,
) {
  expect loses_work(work.evening(), opening.evening(work.evening()))
}

test "nothing takes the place of the parent's work until they agree" {
  set_time_limit(300s)
  sketch = Sketch { meter: :four, bars: [] }
  work: Work = each(
    Work.new_tune(:own, sketch),
    :later_bedtime(:twinkle),
    :faster_tempo(:brahms),
    :everything(sketch, Tokens { bear: 3 }, 9, 60),
  )

  opening = each(Opening.from_menu(:brahms), :from_link(:blank, Tokens { water: 1 }))
  mine = work.evening()
  tab = tab_with(mine)
  opening.begin(tab)
  expect kept_in(tab) == mine
  tab.click("Keep mine")
  expect kept_in(tab) == mine and tab.count(css("dialog")) == 0

  opening.begin(tab)
  tab.click("Open it")
  expect kept_in(tab) == opening.evening(mine) and tab.count(css("dialog")) == 0
}

test "a song that the parent hasn't changed is replaced without a question" {
  set_time_limit(120s)
  tab = tab_with(Song.blank.evening(Tokens { bear: 3 }))
  for song in Song.all {
    Opening.from_menu(song).begin(tab)
    expect kept_in(tab) == song.evening(Tokens { bear: 3 }) and tab.count(css("dialog")) == 0
  }
}

test "a link asks before it replaces just the tokens, but not if it's the same lullaby" {
  tab = tab_with(Song.own.evening(Tokens { bear: 3 }))
  Opening.from_link(:own, Tokens { bear: 3 }).begin(tab)
  expect tab.count(css("dialog")) == 0
  Opening.from_link(:own, usual_tokens).begin(tab)
  expect tab.count(css("dialog")) == 1
}
