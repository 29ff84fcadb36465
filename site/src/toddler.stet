// What the toddler has made of tonight. It's no edit, so it's never saved. The rules are in
// night.stet.
import ./detours { Token }
import ./night { Night }
import ./plan { Refusal }
import ./saved

// It's off unless "Let the toddler press" is on. A fresh night follows from the plan, so there's
// nothing to keep until something has happened in it.
type Progress = off | fresh | begun(night: Night, refusal: Refusal?)

var progress = Progress.off

pub live may_press = @progress is not :off

pub live night: Night? = match @progress {
  :off => none
  :fresh => Night(saved.plan)
  :begun(begun, _) => begun
}

// Why the latest press bought nothing.
pub live refusal: Refusal? = if @progress is :begun(_, reason) { reason } else { none }

pub fn let_press(is_on: Bool) {
  @progress = if is_on { :fresh } else { :off }
}

pub fn start_afresh() {
  if @progress is :begun(_, _) { @progress = :fresh }
}

task start_afresh_at_any_change {
  restart on saved.evening

  start_afresh()
}

pub fn in_hand(token: Token) -> Int { @night?.in_hand(token) else 0 }

pub fn reach(at: Int) {
  before = @night else return
  var reached = copy before
  reached.reach(at)
  if reached != before { @progress = :begun(reached, @refusal) }
}

// Presses in the bar `from`. `is_in_time` is given the night that this would make and that bar, and
// says whether the music could still follow. If not, the press counts as made in the next bar.
pub fn press(token: Token, from: Int, is_in_time: fn(Night, Int) -> Bool) {
  before = @night else return
  for at in from..before.score.size {
    var pressed = copy before
    refused = pressed.press(token, at)
    if refused is not none or is_in_time(pressed, at) {
      @progress = :begun(pressed, refused)
      return
    }
  }
}

pub fn forget_refusal() {
  if @progress is :begun(begun, some(_)) { @progress = :begun(begun, none) }
}
