// The evening that the page shows, which is kept in the browser. The parent changes it through
// edits.stet.
import json
import storage
import ./evening { Evening }
import ./history
import ./songbook { Song, usual_tokens }
import ./tune { Tune }

// Undo would erase what another tab has written, so it starts afresh when one does.
live slot =
  storage.slot<Text>("evening", "", from_text: read_code, on.outside_change: history.forget())

pub live is_unreadable = @slot.is_unreadable

pub live evening = Evening.from_code(@slot.value) else Song.own.evening(usual_tokens)
pub live plan = @evening.plan()

// The slot keeps a copy of any text that this refuses, before it saves over it.
fn read_code(text: Str) -> Text? {
  code = try json.try_decode<Text>(text)
  if Evening.from_code(code) is none { none } else { code }
}

pub fn keep(evening: Evening) { @slot.set(evening.code()) }

// Another tab may have written notes that this one hasn't heard of yet.
pub fn latest_tune() -> Tune {
  @slot.read_again()
  @evening.tune
}
