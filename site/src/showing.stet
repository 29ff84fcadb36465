// Which score is drawn and played. It's the plan's, the toddler's night or the tune alone.
import ./delivery { Delivery }
import ./saved
import ./score { expand, without_detours }
import ./toddler

pub var hides_detours = false

live expanded = toddler.night?.score else expand(saved.plan)

pub live score = if @hides_detours { without_detours(@expanded) } else { @expanded }

// Whether the score is one that the toddler's presses can change.
pub live is_night = toddler.may_press and not @hides_detours

pub live delivery: Delivery = if @is_night { :bar_by_bar(saved.evening.bar_ms()) } else { :whole }

// A refusal tells of the night, so it goes when that's put out of sight.
pub fn hide_detours(is_hidden: Bool) {
  @hides_detours = is_hidden
  if is_hidden { toddler.forget_refusal() }
}

pub fn let_toddler_press(is_on: Bool) {
  toddler.let_press(is_on)
  hide_detours(false)
}
