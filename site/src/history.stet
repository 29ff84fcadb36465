// The steps that Undo and Redo go through.
import extra/undo
import ./evening { Evening }

// `openings` is how many songs and links had been opened by then.
type Version { evening: Evening, openings: Int }

var steps = undo.History<Version>.new()
var openings = 0

pub live can_undo = @steps.can_undo()
pub live can_redo = @steps.can_redo()

pub fn record_edit(before: Evening) { @steps.record(version_of(before)) }

pub fn record_opening(before: Evening) {
  @steps.record(version_of(before))
  @openings += 1
}

pub fn forget() { @steps.clear() }

// Gives the evening that takes the place of the current one, unless there's no step to undo.
pub fn step_back(current: Evening) -> Evening? {
  var earlier = version_of(current)
  if @steps.undo(edit earlier) { restore(earlier, current) } else { none }
}

pub fn step_forward(current: Evening) -> Evening? {
  var later = version_of(current)
  if @steps.redo(edit later) { restore(later, current) } else { none }
}

fn version_of(evening: Evening) -> Version { Version { evening, openings: @openings } }

// An edit changed only the tune, so the tokens, the bedtime and the tempo stay as they are now. An
// opening replaced those too.
fn restore(version: Version, current: Evening) -> Evening {
  was_edit = version.openings == @openings
  @openings = version.openings
  if was_edit { Evening { ..current, tune: version.evening.tune } } else { version.evening }
}
