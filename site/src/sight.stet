// What depends on where things are on the screen. It's a port, since every test that opened the
// page would otherwise need a browser with a layout.
import browser
import ./steady

pub port Sight {
  // Keeps `is_in_sight` up to date, for as long as the task that calls this lasts.
  watch(frame_id: Str, element_id: Str)

  // Keeps the control that was last used where it is on the screen, for just as long.
  keep_controls_in_place()
}

pub var is_in_sight = true

// This much of the element has to show. It's short of 1 to allow for rounding.
const enough = 0.95

pub data BrowserSight {}

pub BrowserSight is Sight {
  fn watch(self, frame_id: Str, element_id: Str) { observe(frame_id, element_id) }

  fn keep_controls_in_place(self) { steady.keep_controls_in_place() }
}

fn observe(frame_id: Str, element_id: Str) {
  frame = document.get_element_by_id(frame_id) else return
  element = document.get_element_by_id(element_id) else return
  IntersectionObserver(
    entries => for entry in entries { @is_in_sight = entry.intersection_ratio >= enough },
    root: frame,
    threshold: enough,
  ).observe(element)
}
