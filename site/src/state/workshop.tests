import json
import test_tabs { BrowserTab, css }
import ../rules/example { example_shop }
import ../rules/length { inch }
import ../views/helpers { add, choose, corner_of, enter, open_still, piece }

with test_tabs

// Another tab adds a post, and this one isn't told, as happens while it's frozen.
fn add_post_unheard(tab: BrowserTab) {
  var newer = example_shop()
  newer.put(Item { ..Item(newer.free_id(), :post), x: 60 * inch, y: 140 * inch })
  tab.store(:local, "workshop", json.encode(newer), is_heard: false)
}

test "a tab that missed another's change doesn't erase it" {
  tab = open_still()
  add_post_unheard(tab)
  tab.press_in(piece("Cart"), "right")
  tab.reload()
  expect tab.count(piece("Post")) == 1
}

// Each of these reaches the saved plan by a different way.
type Change = nudge | field | add | find_spot | replace | undo | redo

fn make(tab: BrowserTab, how: Change) {
  match how {
    :nudge => tab.press_in(piece("Cart"), "right")
    :field => {
      tab.click("Garage")
      enter(tab, "Standing room", "30")
    }
    :add => add(tab, "Shelves")
    :find_spot => {
      tab.click("Check Miter saw")
      tab.click("Find a spot where 8 ft fits")
    }
    :replace => choose(tab, "Start with an empty garage")
    :undo => tab.click("Undo")
    :redo => tab.click("Redo")
  }
}

test "no change is saved over a plan that this tab hasn't shown" {
  set_time_limit(120s)
  tab = open_still()
  for how in Change.all {
    tab.store(:local, "workshop", none)
    tab.reload()
    for key in ["up", "up", "ctrl+z"] { tab.press_in(piece("Cart"), key) }

    add_post_unheard(tab)
    theirs = tab.stored(:local, "workshop")
    make(tab, how)
    expect tab.stored(:local, "workshop") == theirs
    expect tab.count(piece("Post")) == 1 and tab.is_disabled("Undo") and tab.is_disabled("Redo")
    expect tab.count(css(".toasts [data-kind]")) == 1
    expect tab.has_text(css(".toasts"), "This plan was changed in another tab.")

    tab.press_in(piece("Cart"), "right")
    expect corner_of(tab, "Cart") == ["57", "36"] and tab.count(piece("Post")) == 1
  }
}

test "a plan that was mended, or couldn't be read or saved, isn't taken for another tab's" {
  tab = open_still()
  unnamed = json.encode(example_shop()).replace("Workbench", " ")
  for (text, is_full) in [(unnamed, false), ("\{", false), (unnamed, true)] {
    tab.store(:local, "workshop", text)
    tab.reload()
    tab.set_storage_full(is_full)
    for key in ["right", "right", "ctrl+z"] { tab.press_in(piece("Cart"), key) }

    expect corner_of(tab, "Cart") == ["57", "36"] and tab.count(piece("Workbench")) == 1
  }
}

test "Undo goes back 200 steps, and no more" {
  set_time_limit(120s)
  tab = open_still()
  tab.click(piece("Dust collector"))
  for _ in 0..201 { tab.press("right") }

  expect corner_of(tab, "Dust collector") == ["213", "2"]
  for _ in 0..200 { tab.press("ctrl+z") }

  expect corner_of(tab, "Dust collector") == ["13", "2"] and tab.is_disabled("Undo")
}
