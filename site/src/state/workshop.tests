import json
import test_tabs { BrowserTab }
import ../rules/length { inch }
import ../views/helpers { open_still, piece }

with test_tabs

// Another tab adds a post, and this one isn't told, as happens while it's frozen.
fn add_post_unheard(tab: BrowserTab) {
  var newer = example_shop()
  newer.put(Item { ..Item(newer.free_id(), :post), x: 60 * inch, y: 140 * inch })
  tab.store(:local, "workshop", json.encode(newer), is_heard: false)
}

test "a tab that missed another's change doesn't erase it" {
  tab = open_still()
  add_post_unheard(tab)
  tab.press_in(piece("Cart"), "right")
  tab.reload()
  expect tab.count(piece("Post")) == 1
}
