import test_tabs { BrowserTab, css }
import ../rules/helpers as plans { garage_with, usual }
import ../rules/item { Item }
import ../rules/length { inch }
import ./helpers {
  badges, corner_of, enter, open_still, open_with, piece, rect_of, settle, verdict,
}

with test_tabs

test "the ladder says what to roll aside, and what stops a longer board" {
  tab = open_still()
  expect tab.texts(css(".ladder .up-to")) == ["Up to 7 ft 5 in", "Up to 13 ft 3 in", "The limit"]
  expect tab.texts(css(".ladder .what")) == [
    "Move nothing.",
    "Roll aside Planer.",
    "Workbench is in the outfeed path, and has no wheels.",
  ]

  tab.click("Up to 7 ft 5 in")
  expect verdict(tab) == "The 7 ft 5 in board goes through."
}

test "rolling out is the last step, below the limit, and can be tried" {
  tab = open_still()
  tab.click("Check Planer")
  settle(tab)
  expect tab.texts(css(".ladder .what"))
    == ["Move nothing.", "Window is in the outfeed path, and is shut.", "Roll out Planer."]
  tab.click("Up to 20 ft 9 in")
  expect tab.texts(css(".board-length")) == ["20 ft 9 in"] and tab.is_focused("Up to 20 ft 9 in")
  expect badges(tab)[1] == "Roll out"
}

test "a low cart in the standing room has to go before any board can" {
  tab = open_still()
  for _ in 0..13 { tab.press_in(piece("Cart"), "shift+down") }

  tab.click("Check Planer")
  settle(tab)
  expect tab.texts(css(".ladder .up-to")) == ["Up to 6 ft 9 in", "The limit", "Up to 20 ft 9 in"]
  expect tab.texts(css(".ladder .what"))[0] == "Roll aside Cart."
  expect tab.count(css(".no-standing")) == 1
}

// Rolled out, it can have half of the window's 6 ft, the garage's 22 and the driveway's 20.
test "opening the window lets the planer use the space outside" {
  tab = open_still()
  tab.click("Check Planer")
  tab.click("Open Window")
  settle(tab)
  expect tab.texts(css(".ladder .up-to")) == ["Up to 12 ft 9 in", "The limit", "Up to 24 ft"]
  expect tab.texts(css(".ladder .what"))[1] == "The clear space beyond Window runs out."
  expect not tab.is_visible("Open Window")
  expect rect_of(tab, "#side-view .door[x='-77']") == ["-77", "-72", "5", "36"]
}

test "finding a spot moves the machine until the board fits, and can be undone" {
  tab = open_still()
  tab.click("Check Miter saw")
  tab.click("Find a spot where 8 ft fits")
  expect corner_of(tab, "Miter saw") == ["110", "0"]
  settle(tab)
  expect badges(tab) == ["Roll 1", "Roll out", "Fits", "Fits", "Fits"]
  tab.click("Undo")
  expect corner_of(tab, "Miter saw") == ["100", "0"]
}

test "it says so when there's no spot" {
  tab = open_still()
  tab.type("Board length", "288")
  tab.click("Find a spot where 24 ft fits")
  expect tab.has_text(css(".toasts"), "No spot was found") and tab.is_disabled("Undo")
}

test "there's no offer to open a window that boards may not use" {
  tab = open_still()
  tab.click(piece("Window"))
  tab.click("Boards may use it")
  tab.click("Check Planer")
  expect tab.texts(css(".ladder .what"))[1]
    == "Window is in the outfeed path, and boards may not use it."
  expect not tab.is_visible("Open Window")
}

// The planer's end is then at 26 1/2 inches and the bench's edge at 26 1/4, so with the blade at
// 185, each leaves 13 ft 2 in and a bit.
test "nothing is listed to roll aside for a board that's shown as no longer" {
  tab = open_still()
  tab.click(piece("Planer"))
  enter(tab, "Length", "26 1/2")
  enter(tab, "From left wall", "0")
  tab.click(piece("Workbench"))
  enter(tab, "Width", "26 1/4")
  tab.click("Check Table saw")
  expect tab.texts(css(".ladder .up-to")) == ["Up to 13 ft 2 in", "The limit"]
  expect tab.texts(css(".report .rolled"))[0] == "no gain"
}

// The board is 7 1/4 inches wide, and only fits if it goes between the shelves on the right wall.
fn open_aisle(from: Int, to: Int) -> BrowserTab {
  open_with(garage_with(204, 144, [
    usual(1, :table_saw, 40, 20),
    Item { ..usual(2, :shelves, 186, 0), heading: :down, length: from * inch },
    Item { ..usual(3, :shelves, 186, to), heading: :down, length: (144 - to) * inch },
  ]))
}

test "a spot is found in an aisle that's 8 inches wide" {
  tab = open_aisle(66, 74)
  tab.click("Find a spot where 8 ft fits")
  expect corner_of(tab, "Table saw") == ["81", "50"]
  expect badges(tab) == ["Fits"]
}

test "there's none if the aisle is 7 inches wide, and nothing moves" {
  tab = open_aisle(66, 73)
  tab.click("Find a spot where 8 ft fits")
  expect tab.has_text(css(".toasts"), "No spot was found") and tab.is_disabled("Undo")
  expect corner_of(tab, "Table saw") == ["40", "20"]
}
