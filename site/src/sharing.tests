import test_tabs { BrowserTab, css, open_tab }
import ./helpers { strength_of }
import ./music
import ./page_helpers { FakeSight, FakeSpeaker, bar_time, chords_in, hole, notes_in }
import ./sight { Sight }
import ./speaker { Speaker }
import ./synth

with test_tabs, Speaker = FakeSpeaker {}, Sight = FakeSight {}

const shared = "/#G:D-,C:C-~1~0~0~4~80"

test "a copied link opens the same lullaby for a friend" {
  tab = open_tab("/")
  tab.click(hole(1, 2, :f))
  tab.click("Take a story token")
  tab.click("Copy a link")
  (_, code) = (tab.copied() else "").cut('#')
  friend = open_tab("/#{code else ""}", browser: "phone")
  expect notes_in(friend, 1) == "EFG" and chords_in(friend, ".bar") == chords_in(tab, ".bar")
  expect friend.address() == "/"
}

test "the page says that it copied a link" {
  tab = open_tab("/")
  tab.click("Copy a link")
  expect tab.is_visible("Copied a link to this lullaby.")
}

test "a link asks before it replaces the parent's own work" {
  tab = open_tab("/")
  tab.click(hole(1, 2, :f))
  tab.visit(shared)
  tab.click("Keep mine")
  expect notes_in(tab, 1) == "EFG"
  new_tab = open_tab(shared)
  new_tab.click("Open it")
  expect chords_in(new_tab, ".bar") == "G A♭ G C"
}

test "a damaged link says so, and changes nothing" {
  tab = open_tab("/#G:D-,C:C")
  expect tab.is_visible("That link is damaged, so it wasn't opened.") and notes_in(tab, 1) == "E-G"
}

test "the recording lasts until the last chord has died away" {
  set_time_limit(120s)
  tab = open_tab(shared)
  tab.click("Download the sound")
  file = tab.downloads()[0]

  // Three bars of 1.5 seconds come before a chord of 3.66, at 48 bytes a millisecond.
  expect file.name == "lullaby.wav" and file.body.size == 44 + (4500 + 3660) * 48
}

// Its bars last a second each. It has rocking, each kind of detour and a tempo of its own.
const every_part = "/#F:Ac,G:BG,C:e-~1~1~1~12~120"

fn recording(tab: BrowserTab) -> List<F32> {
  tab.click("Download the sound")
  file = tab.downloads().last() else panic("nothing was downloaded")
  expect file.body.le32(24) == 24_000
  file.body[44..].chunks(2).map(pair => F32(F64(i16.wrap(pair.le16(0) else 0)) / 32767.0))
}

// The music box's key that swells the most at a moment, if one is struck then.
fn struck_at(sound: [F32], at_ms: Int) -> Text {
  swells = music.Pitch.all.map(pitch => {
    before = if at_ms == 0 { 0.0 } else { strength_of(pitch.key + 12, sound, at_ms - 200) }
    (strength_of(pitch.key + 12, sound, at_ms) - before, pitch)
  })

  (swell, pitch) = swells.max_by(it => (it.0 * 1e6).to_int() else 0) else panic("there are pitches")
  if swell > 0.06 { "{pitch.letter}" } else { "-" }
}

test "the recording has the tune that the diagram shows, note for note" {
  set_time_limit(120s)
  tab = open_tab(every_part)
  expect chords_in(tab, ".bar") == "C F G Am G F G F F G G C"
  sound = recording(tab)
  heard =
    List.filled_by(12, bar => struck_at(sound, 1000 * bar) + struck_at(sound, 1000 * bar + 500))
  expect heard.join(" ") == "-- Ac BG e- BG Ac BG A- c- B- G- e-"
}

test "the recording has the rocking with no melody, and then a whole verse" {
  set_time_limit(120s)
  tab = open_tab("/")
  tab.type("Bedtime", "50")
  sound = recording(tab)
  heard = List.filled_by(12, bar => {
    List.filled_by(3, beat => struck_at(sound, bar_time.ms() * (3 * bar + beat) / 3)).join("")
  })

  expect heard.join(" ") == "--- --- --- E-G A-c BGF E-- EAc A-F GFD C-- E-G"
}

test "the recording is what Play plays, with the detours or without them" {
  set_time_limit(120s)
  tab = open_tab(every_part)
  if each(false, true) { tab.click("Remove the detours") }
  tab.click("Play")
  played = synth.render(Speaker.play.calls[0].args.strikes)
  sound = recording(tab)
  expect sound.size == played.size
  for i, sample in sound { expect F64(sample - played[i]).abs() < 1.0 / 32767.0 }
}

// Turning all of it down would change bars that were heard before the press.
test "the recording of a night is what the speaker made of it, even where notes pile up" {
  set_time_limit(120s)
  tab = open_tab("/#Em:egbdbF,G:ECBBaF,G:eGaegc,F:aAADEe,C:ACAEGG~0~1~0~6~127")
  for label in ["Let the toddler press", "Play", "Story"] { tab.click(label) }
  strikes = Speaker.revise.calls[0].args.strikes
  played = synth.render_streamed(strikes)
  sound = recording(tab)
  expect sound.size == played.size and played != synth.render(strikes)
  for i, sample in sound { expect F64(sample - played[i]).abs() < 1.0 / 32767.0 }
}

test "with the detours removed, the recording has nothing of the toddler's night" {
  set_time_limit(120s)
  (pressed, fresh) = (open_tab("/"), open_tab("/", browser: "phone"))
  for label in ["Let the toddler press", "Play", "Bear", "Stop"] { pressed.click(label) }
  expect pressed.count(css(".detour")) == 1
  for label in ["Remove the detours", "Download the sound"] {
    pressed.click(label)
    fresh.click(label)
  }

  file = pressed.downloads()[0].body
  expect file.size == 780_524 and file == fresh.downloads()[0].body
}
