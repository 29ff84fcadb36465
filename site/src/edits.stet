// Every way in which the parent changes the evening.
import ./detours { Token }
import ./evening { Evening, Tempo }
import ./history
import ./plan { Bedtime, TokenCount }
import ./saved
import ./showing
import ./tune { Tune }

pub fn set_tokens(token: Token, count: TokenCount) {
  var changed = copy saved.evening
  changed.tokens.set(token, count)
  keep_with_detours(changed)
}

pub fn set_bedtime(bedtime: Bedtime) { keep_with_detours(Evening { ..saved.evening, bedtime }) }

// A tempo moves no detour, and can be heard in the tune alone, so it doesn't bring them back.
pub fn set_tempo(tempo: Tempo) { saved.keep(Evening { ..saved.evening, tempo }) }

pub fn change_tune(make_change: fn(edit Tune)) {
  var tune = saved.evening.tune
  make_change(edit tune)
  if tune == saved.evening.tune { return }
  history.record_edit(saved.evening)
  keep_with_detours(Evening { ..saved.evening, tune })
}

// Puts a song or a link's lullaby in place of the whole evening.
pub fn open(opened: Evening) {
  if opened != saved.evening { history.record_opening(saved.evening) }
  keep_with_detours(opened)
}

pub fn undo() {
  if history.step_back(saved.evening) is some(earlier) { keep_with_detours(earlier) }
}

pub fn redo() {
  if history.step_forward(saved.evening) is some(later) { keep_with_detours(later) }
}

// A change that may move the detours brings them back, or its effect couldn't be seen.
fn keep_with_detours(evening: Evening) {
  saved.keep(evening)
  showing.hide_detours(false)
}
