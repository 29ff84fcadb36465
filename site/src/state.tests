import test_tabs { BrowserTab, css, open_tab }
import ./helpers { FakeSpeaker, Sketch, hole, notes_in }
import ./plan { Tokens }
import ./speaker { Speaker }

with test_tabs, Speaker = FakeSpeaker {}

// What a parent may have made. It's a song with one thing changed, or a lullaby of their own.
type Work =
  | new_tune(Song, Sketch)
  | later_bedtime(Song)
  | faster_tempo(Song)
  | everything(Sketch, Tokens, Bedtime, Tempo)

fn Work.evening(self) -> Evening {
  match self {
    :new_tune(song, sketch) => Evening { ..song.evening(usual_tokens), tune: sketch.tune() }
    :later_bedtime(song) => Evening { ..song.evening(usual_tokens), bedtime: song.bedtime + 1 }
    :faster_tempo(song) => Evening { ..song.evening(usual_tokens), tempo: song.tempo + 4 }
    :everything(sketch, tokens, bedtime, tempo) => Evening {
      tune: sketch.tune(),
      tokens,
      bedtime,
      tempo,
    }
  }
}

// Every way of putting another lullaby in its place.
type Opening = from_menu(Song) | from_link(Song, Tokens)

fn Opening.begin(self, tab: BrowserTab) {
  match self {
    :from_menu(song) => {
      tab.click("Start from")
      tab.click(song.title)
    }
    :from_link(song, tokens) => tab.visit("/#{song.evening(tokens).code()}")
  }
}

fn tab_with(evening: Evening) -> BrowserTab {
  tab = open_tab("/")
  tab.store(:local, "evening", "\"{evening.code()}\"")
  tab
}

fn kept_in(tab: BrowserTab) -> Evening? {
  Evening.from_code((try tab.stored(:local, "evening")).replace("\"", ""))
}

test "picking a song doesn't erase the parent's own tune without a question" {
  tab = open_tab("/")
  tab.click(hole(1, 2, :f))
  tab.click("Start from")
  tab.click("A blank strip")
  tab.reload()
  expect notes_in(tab, 1) == "EFG"
}

test "nothing takes the place of the parent's work until they agree" (
  work: Work,
  opening: Opening,
  agrees: Bool,
) {
  set_time_limit(300s)
  mine = work.evening()
  tab = tab_with(mine)
  opening.begin(tab)
  expect kept_in(tab) == mine and tab.count(css("dialog")) == 1

  tab.click(if agrees { "Open it" } else { "Keep mine" })
  tab.reload()
  expect kept_in(tab) == match opening {
    _ if not agrees => mine
    :from_menu(song) => song.evening(mine.tokens)
    :from_link(song, tokens) => song.evening(tokens)
  }
}
