// What depends on where things are on the screen. It's a port, since every test that opened the
// page would otherwise need a browser with a layout.
import browser
import ./steady

pub port Sight {
  // Keeps `shows_last_bar` up to date, for as long as the task that calls this lasts.
  watch_last_bar(diagram_id: Str, bar_id: Str)

  // Keeps the control that was last used where it is on the screen, for just as long.
  keep_controls_in_place()
}

// This is false while the diagram is scrolled so that its last bar is hidden, or partly so.
pub var shows_last_bar = true

// This much of the bar has to show. It's short of 1 to allow for rounding.
const enough = 0.95

pub data BrowserSight {}

pub BrowserSight is Sight {
  fn watch_last_bar(self, diagram_id: Str, bar_id: Str) { observe(diagram_id, bar_id) }

  fn keep_controls_in_place(self) { steady.keep_controls_in_place() }
}

fn observe(diagram_id: Str, bar_id: Str) {
  diagram = document.get_element_by_id(diagram_id) else return
  bar = document.get_element_by_id(bar_id) else return
  IntersectionObserver(
    entries => for entry in entries { @shows_last_bar = entry.intersection_ratio >= enough },
    root: diagram,
    threshold: enough,
  ).observe(bar)
}
