// A finger doesn't take the focus from a field as a mouse does, and what's been typed is lost if
// the field goes while it has the focus. So a press on a drawing ends the typing first.
import browser

// Returns whether a field had the focus.
pub fn end() -> ignorable Bool {
  field = document.query_selector("input:focus") else return false
  field.blur()
  true
}
