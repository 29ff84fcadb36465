// The evening that the page shows, and the ways to change it.
import storage
import extra/undo
import ./detours { Token }
import ./evening { Evening, Tempo }
import ./plan { Bedtime, TokenCount }
import ./score { expand, without_detours }
import ./songbook { Song, loses_work, usual_tokens }
import ./tune { Tune }

// A song or a link's lullaby, which waits while the parent is asked about it.
pub data Offer { evening: Evening, question: Text }

pub var offered: Offer? = none
pub var hides_detours = false
pub var history = undo.History<Tune>.new()

// Undo would erase what another tab has written, so it starts afresh when one does.
live saved = storage.slot<Text>("evening", "", on.outside_change: @history.clear())

pub live evening = Evening.from_code(@saved.value) else Song.own.evening(usual_tokens)
pub live plan = @evening.plan()
live expanded = expand(@plan)

// The bars that are drawn and played.
pub live score = if @hides_detours { without_detours(@expanded) } else { @expanded }

pub fn set_tokens(token: Token, count: TokenCount) { change(it => it.tokens.set(token, count)) }

pub fn set_bedtime(bedtime: Bedtime) { change(it => it.bedtime = bedtime) }

pub fn set_tempo(tempo: Tempo) { @saved.set(Evening { ..@evening, tempo }.code()) }

pub fn change_tune(make_change: fn(edit Tune)) {
  var changed = @evening.tune
  make_change(edit changed)
  if changed == @evening.tune { return }
  @history.record(@evening.tune)
  change(it => it.tune = changed)
}

// Undo doesn't outlast the tab, so the parent is asked before their own work is replaced.
pub fn offer(evening: Evening, question: Str) {
  if loses_work(@evening, evening) { @offered = Offer { evening, question } } else { open(evening) }
}

pub fn accept_offer() {
  if @offered.take() is some(accepted) { open(accepted.evening) }
}

pub fn decline_offer() { @offered = none }

// Undo brings back the tune that this replaces.
fn open(opened: Evening) {
  change_tune(it => it = opened.tune)
  change(it => it = opened)
}

pub fn undo_edit() {
  var earlier = @evening.tune
  if @history.undo(edit earlier) { change(it => it.tune = earlier) }
}

pub fn redo_edit() {
  var later = @evening.tune
  if @history.redo(edit later) { change(it => it.tune = later) }
}

// The detours come back at any change, or its effect couldn't be seen.
fn change(make_change: fn(edit Evening)) {
  var changed = copy @evening
  make_change(edit changed)
  @saved.set(changed.code())
  @hides_detours = false
}

pub fn hide_detours(is_hidden: Bool) { @hides_detours = is_hidden }
