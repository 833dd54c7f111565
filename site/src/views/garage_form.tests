import test_tabs { css }
import ./helpers { corner_of, enter, longest_boards, open_still, piece, rect_of, verdict }

with test_tabs

test "the saw only uses the garage door while it's open and allowed" {
  tab = open_still()
  tab.click("Garage")
  tab.click("Edit Garage door")
  for switch in ["It’s open", "Boards may use it"] {
    tab.click(switch)
    expect longest_boards(tab)[0] == "6 ft 7 in"
    tab.click(switch)
    expect longest_boards(tab)[0] == "7 ft 5 in"
  }
}

test "each of a door's measurements can stop a board" {
  tab = open_still()
  tab.click(piece("Garage door"))
  for (field, text, longest) in [
    ("Clear beyond", "5", "7 ft"),
    ("Sill height", "35", "6 ft 7 in"),
    ("Height", "35", "6 ft 7 in"),
    ("Width", "68", "6 ft 7 in"),
  ] {
    enter(tab, field, text)
    expect longest_boards(tab)[0] == longest
    tab.click("Undo")
  }

  enter(tab, "From top wall", "60")
  expect longest_boards(tab)[4] == "5 ft 3 in"
  tab.type("Wall", "top")
  expect rect_of(tab, ".piece[aria-label='Garage door'] .gap") == ["60", "-5", "108", "5"]
}

test "a door can be added and removed" {
  tab = open_still()
  tab.click("Garage")
  tab.click("Add Window")
  expect tab.value("Name") == "Window 2"
  expect rect_of(tab, ".piece[aria-label='Window 2'] .gap") == ["114", "-5", "36", "5"]
  tab.click("Remove")
  tab.click("Garage")
  expect tab.texts(css(".doors li")) == [
    "Garage door · right wall · open",
    "Window · left wall · shut",
    "House door · bottom wall · no boards",
  ]
}

test "each new window goes in the wall that has the fewest, until there are eight doors" {
  tab = open_still()
  for wall in ["top", "top", "right", "bottom", "left"] {
    tab.click("Garage")
    tab.click("Add Window")
    expect tab.value("Wall") == wall
  }

  tab.click("Garage")
  for kind in ["Garage door", "Side door", "Window"] { expect tab.is_disabled("Add {kind}") }
}

test "a smaller garage pushes things in, and Undo puts them back" {
  tab = open_still()
  tab.click("Garage")
  enter(tab, "Left to right", "20 ft")
  enter(tab, "Top to bottom", "14 ft")
  expect rect_of(tab, "#floor") == ["0", "0", "240", "168"]
  expect corner_of(tab, "Lumber rack") == ["144", "154"]
  tab.click("Undo")
  tab.click("Undo")
  expect corner_of(tab, "Lumber rack") == ["164", "166"]
}

test "the standing room can be made larger, but can't be left out" {
  tab = open_still()
  tab.click("Garage")
  enter(tab, "Standing room", "0")
  expect tab.texts(css(".form [role=alert]")) == ["“0” won’t do. Enter 17 3/4 to 59 in."]
  enter(tab, "Standing room", "37")
  tab.click("Check Jointer")
  expect verdict(tab)
    == "The 8 ft board won’t go through. Outfeed table is in the operator’s standing room, and has no wheels."
}

test "a printed list of doors has their names, and no buttons" {
  tab = open_still()
  tab.click("Garage")
  expect tab.is_visible("Add Window")
  tab.set_printing(true)
  for name in ["Garage door", "Window", "House door"] { expect tab.is_visible("Edit {name}") }

  expect not tab.is_visible("Add Window")
}
