import test_tabs { css, open_tab, role }
import ./helpers { settle }

with test_tabs

const verdicts = css(".report .badge")

test "the slider changes the board, which fits up to the very inch" {
  tab = open_tab("/")
  tab.type("Board length", "89")
  expect tab.texts(css(".board-length")) == ["7 ft 5 in"]
  expect tab.texts(verdicts)[0] == "Fits"
  tab.type("Board length", "90")
  expect tab.texts(verdicts)[0] == "Roll 1"
  tab.type("Board length", "160")
  settle(tab)
  expect tab.texts(verdicts) == ["Stopped", "Roll out", "Stopped", "Stopped", "Fits"]
}

test "a plywood sheet is too wide for all but the table saw" {
  tab = open_tab("/")
  tab.type("Kind of board", "sheet")
  expect tab.texts(verdicts) == ["Roll 1", "Too wide", "Too wide", "Too wide", "Too wide"]
  expect tab.texts(css(".report .now"))[1] == "none"
}

test "an exact size can be typed, and a wrong one is turned down" {
  tab = open_tab("/")
  tab.click("Exact size")
  tab.type("Length of board", "6' 6\"")
  tab.press("enter")
  expect tab.value("Length of board") == "78"

  tab.type("Width of board", "wide")
  tab.press("enter")
  expect tab.texts(role(:alert)).has("“wide” won’t do. Enter 13/16 to 236 3/16 in.")
  expect tab.value("Width of board") == "7 1/4"

  tab.type("Width of board", "9")
  tab.press("enter")
  expect tab.count(css(".length-field small")) == 0
  expect tab.value("Kind of board") == ""
  expect tab.texts(verdicts) == ["Fits", "Fits", "Fits", "Too wide", "Fits"]
}

test "the units and the board are remembered" {
  tab = open_tab("/")
  tab.click("Metric")
  tab.type("Board length", "150")
  tab.reload()
  expect tab.texts(css(".board-length")) == ["3.00 m"]
  expect tab.texts(css(".report .now"))[0] == "2.26 m"
  expect tab.texts(css(".label .height"))[0] == "86.4 cm"
}
