// The evening that the page shows, and the ways to change it.
import json
import storage
import extra/undo
import ./detours { Token }
import ./evening { Evening, Tempo }
import ./plan { Bedtime, TokenCount }
import ./showing
import ./songbook { Song, usual_tokens }
import ./tune { Tune }

// A step for Undo. `openings` is how many songs and links had been opened by then.
pub type Version { evening: Evening, openings: Int }

pub var history = undo.History<Version>.new()
var openings = 0

// Undo would erase what another tab has written, so it starts afresh when one does.
live saved =
  storage.slot<Text>("evening", "", from_text: read_saved, on.outside_change: @history.clear())

pub live is_save_unreadable = @saved.is_unreadable

pub live evening = Evening.from_code(@saved.value) else Song.own.evening(usual_tokens)
pub live plan = @evening.plan()

// The slot keeps a copy of any text that this refuses, before it saves over it.
fn read_saved(text: Str) -> Text? {
  code = try json.try_decode<Text>(text)
  if Evening.from_code(code) is none { none } else { code }
}

pub fn set_tokens(token: Token, count: TokenCount) { change(it => it.tokens.set(token, count)) }

pub fn set_bedtime(bedtime: Bedtime) { change(it => it.bedtime = bedtime) }

pub fn set_tempo(tempo: Tempo) { @saved.set(Evening { ..@evening, tempo }.code()) }

pub fn change_tune(make_change: fn(edit Tune)) {
  var changed = @evening.tune
  make_change(edit changed)
  if changed == @evening.tune { return }
  @history.record(current_version())
  change(it => it.tune = changed)
}

// Another tab may have written notes that this one hasn't heard of yet.
pub fn latest_tune() -> Tune {
  @saved.read_again()
  @evening.tune
}

pub fn open(opened: Evening) {
  if opened != @evening {
    @history.record(current_version())
    @openings += 1
  }

  change(it => it = opened)
}

pub fn undo_edit() {
  var earlier = current_version()
  if @history.undo(edit earlier) { restore(earlier) }
}

pub fn redo_edit() {
  var later = current_version()
  if @history.redo(edit later) { restore(later) }
}

fn current_version() -> Version { Version { evening: @evening, openings: @openings } }

// An edit changed only the tune, so the tokens, the bedtime and the tempo stay as they are now. An
// opening replaced those too.
fn restore(version: Version) {
  if version.openings == @openings {
    change(it => it.tune = version.evening.tune)
  } else {
    change(it => it = version.evening)
  }

  @openings = version.openings
}

// The detours come back at any change, or its effect couldn't be seen.
fn change(make_change: fn(edit Evening)) {
  var changed = copy @evening
  make_change(edit changed)
  @saved.set(changed.code())
  showing.hide_detours(false)
}
