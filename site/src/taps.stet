// Tells a tap from a swipe, for each finger on a button. The browser does that only for a finger
// that's alone on the screen.

// In pixels of the screen.
pub data Finger { id: Int, x: F64, y: F64 }

// How far a finger may wander in a tap. One that's alone has to stop short of where any browser
// starts to scroll, and the browser's own click covers the rest.
const wander_alone = 8.0
const wander_in_company = 16.0

// The fingers that may yet turn out to be taps, each as it landed.
pub type Taps { begun: Map<Int, Finger> }

pub fn Taps.new() -> Taps { Taps { begun: Map() } }

pub fn Taps.land(edit self, finger: Finger) { @begun[finger.id] = finger }

// A finger that has gone too far is no tap, even if it comes back.
pub fn Taps.move(edit self, finger: Finger, is_alone: Bool) {
  claim every id, _ in @begun { (old @begun).has(id) }

  landed = @begun.get(finger.id) else return
  distance = (finger.x - landed.x).hypot(finger.y - landed.y)
  if distance > (if is_alone { wander_alone } else { wander_in_company }) {
    _ = @begun.swap_remove(finger.id)
  }
}

// Returns true if the finger made a tap.
pub fn Taps.lift(edit self, id: Int) -> Bool {
  // It counts once, and makes no difference to the others.
  claim result == (old @begun).has(id) and not @begun.has(id)
  claim every other: Int { other == id or @begun.has(other) == (old @begun).has(other) }

  @begun.swap_remove(id) is not none
}
