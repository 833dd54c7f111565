import test_tabs { BrowserTab, css, open_tab }
import ../rules/example { example_shop }
import ../rules/helpers as plans { saw_garage }
import ../rules/item { Item }
import ../rules/length { centimeter }
import ./helpers {
  corner_of, enter, longest_boards, open_still, open_with, piece, point_at_floor, rect_of, verdict,
}

with test_tabs

test "a click picks a machine and feeds it, and changes nothing" {
  tab = open_still()
  tab.click(piece("Bandsaw"))
  expect verdict(tab) == "The 8 ft board goes through." and tab.is_disabled("Undo")
}

test "the arrow keys move a thing, and the report follows" {
  tab = open_still()
  tab.press_in(piece("Planer"), "shift+left")
  tab.press("left")
  expect corner_of(tab, "Planer") == ["59", "91"]
  expect longest_boards(tab)[..2] == ["8 ft", "6 ft 2 in"]
  tab.press_in(piece("Window"), "up")
  expect rect_of(tab, ".piece[aria-label=Window] .gap")[1] == "83"
}

test "in metric, an arrow key moves a thing 2 cm, or 12 with Shift" {
  cart = Item { ..Item(2, :cart), x: 40 * centimeter, y: 20 * centimeter }
  tab = open_with(saw_garage([cart]))
  tab.click("Metric")
  tab.click(piece("Cart"))
  for key in ["right", "shift+down"] { tab.press(key) }

  expect tab.value("From left wall") == "42" and tab.value("From top wall") == "32"
}

test "another tab's change shows here, and can't be undone from here" {
  (first, second) = (open_tab("/"), open_tab("/"))
  first.press_in(piece("Cart"), "right")
  second.press_in(piece("Cart"), "down")
  expect corner_of(first, "Cart") == ["57", "37"] and first.is_disabled("Undo")
}

test "the plan can still be changed when the browser won't save it" {
  tab = open_still()
  tab.set_storage_full(true)
  tab.press_in(piece("Cart"), "right")
  tab.press("right")
  expect corner_of(tab, "Cart") == ["58", "36"]
}

test "Escape or a click on the floor picks nothing, so that a stray key does no harm" {
  tab = open_still()
  tab.click(piece("Cart"))
  tab.press("escape")
  tab.press("backspace")
  tab.click(piece("Planer"))
  point_at_floor(tab, 50.0, 140.0)
  tab.pointer_down()
  tab.pointer_up()
  tab.press("backspace")
  expect tab.is_disabled("Undo")

  tab.click(piece("Cart"))
  tab.press("backspace")
  expect tab.count(piece("Cart")) == 0
}

fn tab_to(tab: BrowserTab, target: Str) {
  for _ in 0..40 {
    if tab.is_focused(target) { return }
    tab.press("tab")
  }

  panic("Tab never reached {target}")
}

test "a bench's height can be changed with only the keyboard" {
  tab = open_still()
  tab.press_in(piece("Workbench"), "enter")
  tab_to(tab, "Height")
  expect tab.value("Name") == "Workbench" and tab.value("Height") == "36"
}

test "Enter or Space leads to the form of whatever has the focus, and changes nothing" {
  set_time_limit(120s)
  tab = open_still()
  for i, name in example_shop().names() {
    tab.press_in(piece(name), if i % 2 == 0 { "enter" } else { "space" })
    tab_to(tab, "Width")
    expect tab.value("Name") == name and tab.is_disabled("Undo")
  }
}

test "an arrow key leaves the other distance as it was typed" {
  tab = open_still()
  tab.click(piece("Cart"))
  enter(tab, "From top wall", "36 1/2")
  tab.press_in(piece("Cart"), "right")
  expect corner_of(tab, "Cart") == ["57", "36.5"]
}
