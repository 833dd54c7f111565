import test_tabs { BrowserTab, css, open_tab, role, wait }
import ../rules/helpers as plans { planer_garage }
import ./helpers { badges, longest_boards, open_still, open_with, piece, settle, verdict }

with test_tabs

test "the slider changes the board, which fits up to the very inch" {
  tab = open_tab("/")
  tab.type("Board length", "89")
  expect tab.texts(css(".board-length")) == ["7 ft 5 in"]
  expect badges(tab)[0] == "Fits"
  tab.type("Board length", "90")
  expect badges(tab)[0] == "Roll 1"
  tab.type("Board length", "160")
  settle(tab)
  expect badges(tab) == ["Stopped", "Roll out", "Stopped", "Stopped", "Fits"]
}

test "a plywood sheet is too wide for all but the table saw" {
  tab = open_tab("/")
  tab.type("Kind of board", "sheet")
  expect badges(tab) == ["Roll 1", "Too wide", "Too wide", "Too wide", "Too wide"]
  expect longest_boards(tab)[1] == "none"
}

test "an exact size can be typed, and a wrong one is turned down" {
  tab = open_tab("/")
  tab.click("Exact size")
  tab.type("Length of board", "6' 6\"")
  tab.press("enter")
  expect tab.value("Length of board") == "78"

  tab.type("Width of board", "wide")
  tab.press("enter")
  expect tab.texts(role(:alert)).has("“wide” won’t do. Enter 13/16 to 236 3/16 in.")
  expect tab.value("Width of board") == "7 1/4"

  tab.type("Width of board", "9")
  tab.press("enter")
  expect tab.count(css(".length-field small")) == 0
  expect tab.value("Kind of board") == ""
  expect badges(tab) == ["Fits", "Fits", "Fits", "Too wide", "Fits"]
}

test "the units and the board are remembered" {
  tab = open_tab("/")
  tab.click("Metric")
  tab.type("Board length", "150")
  tab.reload()
  expect tab.texts(css(".board-length")) == ["3.00 m"]
  expect longest_boards(tab)[0] == "2.26 m"
  expect tab.texts(css(".label .height"))[0] == "86.4 cm"
}

fn type_size(tab: BrowserTab, field: Str, text: Str) {
  tab.click("Exact size")
  tab.type("{field} of board", text)
}

fn length_of_board(tab: BrowserTab) -> Text { tab.texts(css(".board-length")).join("") }

fn section_of_board(tab: BrowserTab) -> Text { tab.texts(css(".board-bar .wide-only")).join("") }

test "a typed length is taken when the board is fed again, and a width at a click on the sentence" {
  tab = open_still()
  tab.click("Check Jointer")
  type_size(tab, "Length", "120")
  tab.click("Feed again")
  expect verdict(tab)
    == "The 10 ft board won’t go through. Water heater is in the infeed path, and has no wheels."

  tab.type("Board length", "96")
  type_size(tab, "Width", "10")
  tab.click(css(".verdict"))
  expect verdict(tab)
    == "The 8 ft board won’t go through. This machine takes boards up to 8 in wide."
}

test "a length and a width are both taken without Enter" {
  tab = open_still()
  type_size(tab, "Length", "84")
  tab.click("Width of board")
  tab.type("Width of board", "6")
  tab.click("Feed again")
  expect section_of_board(tab) == "1 1/2 × 6 in" and verdict(tab) == "The 7 ft board goes through."
}

test "a typed thickness is taken when a machine is chosen" {
  tab = open_still()
  type_size(tab, "Thickness", "3")
  tab.click("Check Bandsaw")
  expect tab.has_text(css(".summary"), "Bandsaw:") and section_of_board(tab) == "3 × 7 1/4 in"
}

test "a figure that won't do is pointed out once the popup has closed" {
  tab = open_still()
  type_size(tab, "Length", "ten")
  tab.click("Feed again")
  expect length_of_board(tab) == "8 ft"
  expect tab.has_text(css(".toasts"), "“ten” won’t do. Enter 12 to 288 in.")
}

test "Escape drops what was typed" {
  tab = open_still()
  type_size(tab, "Length", each("120", "ten"))
  tab.press("escape")
  tab.click("Feed again")
  expect length_of_board(tab) == "8 ft" and not tab.has_text(css("body"), "won’t do")
}

// Each thing that can be pressed while the popup is open, and something that shows once it has done
// its job.
const presses: List<(Text, Text)> = [
  ("Feed again", css(".verdict")),
  (css(".verdict"), css(".verdict")),
  (css("#side-view"), css(".verdict")),
  ("Check Bandsaw", css(".summary b", text: "Bandsaw:")),
  ("Check Planer", css(".summary b", text: "Planer:")),
  (piece("Jointer"), css(".summary b", text: "Jointer:")),
  ("Roll aside", "Roll back"),
  (css("button.find-spot"), css(".toasts [data-kind=success], .toasts [data-kind=warning]")),
  ("Garage", "Standing room"),
  ("3D", css("#model")),
  ("File", "Print"),
  ("Exact size", css(".verdict")),
]

// The wide board makes the sentence longer and the report's rows shorter, so controls move.
const typings: List<(Text, Text, Text)> = [
  ("Length", "100", "8 ft 4 in, 1 1/2 × 7 1/4 in"),
  ("Width", "40", "8 ft, 1 1/2 × 40 in"),
  ("Thickness", "ten", "8 ft, 1 1/2 × 7 1/4 in"),
]

test "whatever is clicked or tapped, the typed size is dealt with and the press does its job" {
  set_time_limit(120s)
  (field, text, size) = each(typings)
  is_finger = each(false, true)
  tab = open_still()
  for (target, sign) in presses {
    for key in tab.stored_keys(:local) { tab.store(:local, key, none) }

    tab.reload()
    settle(tab)
    type_size(tab, field, text)
    if is_finger { tab.tap(target) } else { tab.click(target) }
    expect (target, "{length_of_board(tab)}, {section_of_board(tab)}") == (target, size)
    expect tab.is_visible(sign) and tab.count(css(".length-field", showing: "of board")) == 0
    expect tab.has_text(css("body"), "“ten” won’t do") == (text == "ten")
  }
}

test "a press that uses the board comes after the typed size" {
  tab = open_still()
  type_size(tab, "Length", "120")
  tab.click("Metric")
  expect length_of_board(tab) == "304.8 cm"
  tab.click("Inches")
  type_size(tab, "Width", "6")
  tab.click("Up to 7 ft 5 in")
  expect length_of_board(tab) == "7 ft 5 in" and section_of_board(tab) == "1 1/2 × 6 in"
  type_size(tab, "Length", "20")
  tab.click("Board length")
  expect length_of_board(tab).starts_with("12 ft")
}

test "Roll out and Roll back do their jobs for the typed size" {
  tab = open_with(planer_garage([]))
  settle(tab)
  type_size(tab, "Length", "90")
  tab.click(css("button.roll", text: "Roll out"))
  settle(tab)
  expect verdict(tab).starts_with("With Planer rolled out, the 7 ft 6 in board goes through.")
  type_size(tab, "Width", "6")
  tab.click("Roll back")
  settle(tab)
  expect verdict(tab) == "The 7 ft 6 in board goes through once you roll out Planer."
  expect section_of_board(tab) == "1 1/2 × 6 in"
}

test "Roll back isn't taken for Roll aside once the typed size has rolled things back" {
  tab = open_still()
  tab.click("Roll aside")
  type_size(tab, "Width", "6")
  if each(false, true) { tab.tap("Roll back") } else { tab.click("Roll back") }
  expect verdict(tab) == "The 8 ft board goes through once you roll aside Planer."
  expect section_of_board(tab) == "1 1/2 × 6 in"
}

test "a typed size is dealt with by Tab, and by a press that's never a click" {
  tab = open_still()
  type_size(tab, "Thickness", "ten")
  tab.press("tab")
  expect tab.has_text(css(".toasts"), "“ten” won’t do.")
  type_size(tab, "Length", "120")
  tab.right_click(css(".verdict"))
  wait(1s)
  expect length_of_board(tab) == "10 ft"

  tab.resize(390, 800)
  type_size(tab, "Length", "144")
  tab.finger_down(css(".summary b"), 5.0, 5.0)
  tab.finger_move(css(".summary b"), 5.0, -100.0)
  tab.finger_up()
  expect length_of_board(tab) == "12 ft"
}
