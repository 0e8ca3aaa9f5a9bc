// What's in the window, and moving the page to change that.
import browser

// Scrolls only as far as it takes to show the elements that have these ids. If the window is too
// short for them all, those that are named first win. That's why it takes them in reverse: the last
// one to be scrolled to is sure to be in view.
pub fn show_by_priority(ids: [Str]) {
  for id in reverse ids { Window.scroll_into_view(id) }
}

// Whether the moor stays in view beside the panels, however they scroll. app.css says in which
// windows it does.
pub fn is_moor_pinned() -> Bool {
  moor = document.get_element_by_id("moor") else panic("there's no moor on the page")
  window.get_computed_style(moor).position == "sticky"
}
