// Keeps the control that was last used at its height on the screen, so that a second press finds it
// again. When a change makes some part of the page taller or shorter, the page scrolls to match.
//
// A view can mark an element for this in two ways:
// - `data-steady="row"` is held in place of a control inside it that goes away when it's used.
// - `data-steady="frame"` slides sideways by itself, and stops when something in it is pressed.
import browser

const controls = "button, input, select, label, [role=slider]"

// `height` is how far down the screen the control's middle belongs.
data Hold { control: Element, height: F64, layout: Layout }

// The pixels of the page that are above a control, and in all. Scrolling changes neither.
data Layout { above: F64, whole: F64 }

var hold: Hold? = none

// Blank space at the page's two ends, for when it couldn't otherwise be scrolled far enough.
var room_above = 0.0
var room_below = 0.0

// The listeners last as long as the task that calls this. Those that take hold come before the
// control's own handlers, and so measure it before anything has changed.
pub fn keep_controls_in_place() {
  window.on_click(event => take_hold(event), capture: true)
  window.on_touchend(event => take_hold(event), capture: true, passive: true)
  window.on_input(event => take_hold(event), capture: true)
  window.on_change(event => take_hold(event), capture: true)
  window.on_keydown(event => take_hold(event), capture: true)
  window.on_click(event => stop_sliding(event), capture: true)
  MutationObserver(_ => put_back())
    .observe(document, child_list: true, character_data: true, subtree: true)

  window.on_scroll(_ => let_go_if_moved())
  window.on_resize(_ => let_go_if_moved())
  window.on_scrollend(_ => if @room_above > 0.0 or @room_below > 0.0 { scroll_page_by(0.0) })
}

// A menu or a question is about to go, so the control that opened it stays held.
fn take_hold(event: Event) {
  control = around(event, "[data-steady=row]") else around(event, controls) else return
  if around(event, "dialog, [popover]") is not none { return }
  box = control.get_bounding_client_rect()
  if box.bottom <= 0.0 or box.top >= F64(window.inner_height) { return let_go() }
  @hold = Hold { control, height: height_of(control), layout: layout_of(control) }

  // The browser would otherwise scroll too, to keep something of its own choosing in place.
  document.body.style.set_property("overflow-anchor", "none")
}

fn let_go() {
  @hold = none
  document.body.style.set_property("overflow-anchor", "auto")
}

// The frame may be on its way, and would carry the control off.
fn stop_sliding(event: Event) {
  frame = around(event, "[data-steady=frame]") else return
  frame.scroll_by(left: 0, behavior: :instant)
}

fn around(event: Event, selector: Str) -> Element? {
  (try event.target?.as<Element>()).closest(selector)
}

// It's the middle that counts, since a button may shrink while it's pressed.
fn height_of(control: Element) -> F64 {
  box = control.get_bounding_client_rect()
  box.y + box.height / 2.0
}

fn layout_of(control: Element) -> Layout {
  page = document.body.get_bounding_client_rect()
  Layout { above: (height_of(control) - page.y).round(), whole: page.height.round() }
}

// How far the held control is below its place, unless that's too little to scroll by.
fn drift() -> F64? {
  held = try @hold
  distance = height_of(held.control) - held.height
  if distance.abs() < 1.0 { none } else { some(distance) }
}

fn put_back() {
  held = @hold else return
  if not held.control.is_connected { return let_go() }

  // If the layout is the same, any drift is from a scroll that the page has yet to hear of.
  layout = layout_of(held.control)
  if layout == held.layout { return }
  @hold = Hold { ..held, layout }
  if drift() is some(distance) { scroll_page_by(distance) }
}

// What a change moves is put back at once, so this was the person's own doing.
fn let_go_if_moved() {
  if drift() is not none { let_go() }
}

// Makes just the room that this takes, and gives back any that's no longer on the screen.
fn scroll_page_by(distance: F64) {
  top = window.scroll_y + distance - @room_above
  bottom = top + F64(window.inner_height)
  @room_above = max(-top, 0.0)
  @room_below = max(bottom - document.body.get_bounding_client_rect().height, 0.0)
  document.document_element.style.set_property("padding-block", "{@room_above}px {@room_below}px")
  window.scroll_to(top: top + @room_above, behavior: :instant)
}
