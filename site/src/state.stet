// The evening that the page shows, and the ways to change it.
import ./score { expand, without_detours }
import ./songbook { Song, usual_tokens }

pub var evening = Song.own.evening(usual_tokens)
pub var hides_detours = false

pub live plan = @evening.plan()
live expanded = expand(@plan)

// The bars that are drawn and played.
pub live score = if @hides_detours { without_detours(@expanded) } else { @expanded }

pub fn hide_detours(is_hidden: Bool) { @hides_detours = is_hidden }
