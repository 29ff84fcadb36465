import browser

// Scrolls a frame sideways until an element is in its middle. The page itself stays still, since
// the parent may be looking at another part of it.
pub fn center(frame_id: Str, element_id: Str) {
  frame = document.get_element_by_id(frame_id) else return
  element = document.get_element_by_id(element_id) else return
  (outer, inner) = (frame.get_bounding_client_rect(), element.get_bounding_client_rect())
  frame.scroll_left += inner.x + inner.width / 2.0 - (outer.x + outer.width / 2.0)
}
