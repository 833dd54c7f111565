import test_tabs { css }
import ./helpers { badges, corner_of, enter, longest_boards, open_still, piece, rect_of, verdict }

with test_tabs

const complaints = css(".form [role=alert]")

test "an outfeed table that's a sixteenth too high stops the saw's board" {
  tab = open_still()
  tab.click(piece("Outfeed table"))
  enter(tab, "Height", "34 1/16")
  expect longest_boards(tab)[0] == "1 ft 3 in"
  expect tab.texts(css(".caption .note")).has("1/16 in too tall")

  tab.click("Has wheels")
  expect verdict(tab) == "The 8 ft board goes through once you roll aside Outfeed table and Planer."
  expect badges(tab)[0] == "Roll 2"
  expect tab.texts(css(".report .to-move"))[0] == "Outfeed table and Planer"
  tab.click("Results")
  expect tab.texts(css(".ladder .what"))[..3]
    == ["Move nothing.", "Roll aside Outfeed table.", "Also roll aside Planer."]
}

test "a lower rack gets in the jointer's way" {
  tab = open_still()
  tab.click(piece("Lumber rack"))
  enter(tab, "Gap underneath", "33 1/2")
  expect longest_boards(tab)[3] == "8 ft 6 in"
  enter(tab, "Gap underneath", "33")
  expect longest_boards(tab)[3] == "3 ft"
  tab.click("Check Jointer")
  expect tab.texts(css(".caption .note")).last() == "1/2 in too low"
}

test "each field changes its own measurement" {
  tab = open_still()
  tab.click(piece("Bandsaw"))
  for (field, text) in [
    ("Length", "20"), ("Width", "2'6"), ("From left wall", "180"), ("From top wall", "40"),
    ("Table height", "40"), ("Fence or head", "12"),
  ] {
    enter(tab, field, text)
  }

  expect rect_of(tab, ".piece[aria-label=Bandsaw] .body") == ["180", "40", "20", "30"]
  expect rect_of(tab, "#side-view [data-kind=bandsaw] .head") == ["187", "-52", "6", "12"]
  enter(tab, "Widest board", "7")
  expect verdict(tab)
    == "The 8 ft board won’t go through. This machine takes boards up to 7 in wide."
}

test "the feed direction and the operator's side can be changed" {
  tab = open_still()
  tab.click(piece("Miter saw"))
  tab.click("Right side")
  expect verdict(tab)
    == "The 8 ft board won’t go through. The top wall is in the operator’s standing room."

  tab.click(piece("Bandsaw"))
  tab.click("Feed down")
  expect corner_of(tab, "Bandsaw") == ["187", "35"]
  expect longest_boards(tab)[4] == "3 ft 10 in"
}

test "an entry that's left half done goes to the thing that it was typed for" {
  tab = open_still()
  tab.click(piece("Cart"))
  tab.type("Height", "31")
  tab.click(piece("Workbench"))
  expect tab.value("Height") == "36"
  tab.type("Height", "0")
  tab.click(piece("Cart"))
  expect tab.value("Height") == "31" and tab.count(complaints) == 0
}

test "it does so too when the next thing is picked with a finger" {
  tab = open_still()
  tab.click(piece("Cart"))
  tab.type("Height", "31")
  tab.tap(piece("Workbench"))
  expect tab.value("Height") == "36"
  tab.tap(piece("Cart"))
  expect tab.value("Height") == "31"
}

test "a name has to be there, and be its own" {
  tab = open_still()
  tab.click(piece("Cart"))
  enter(tab, "Name", " planer ")
  expect tab.texts(complaints) == ["Something else is called “planer”."]
  enter(tab, "Name", "House  door")
  expect tab.texts(complaints) == ["Something else is called “House door”."]
  for unseen in [" ", "\u{200b}"] {
    enter(tab, "Name", unseen)
    expect tab.texts(complaints) == ["It needs a name."]
  }

  // Those letters are shortcuts anywhere else.
  tab.press_in("Name", "d")
  enter(tab, "Name", "Red wagon")
  expect tab.count(piece("Red wagon")) == 1 and tab.count(css(".piece")) == 15
}

test "a thing or a door can change the case of its own name" {
  tab = open_still()
  for (was, now) in [("Cart", "CART"), ("Window", "window")] {
    tab.click(piece(was))
    enter(tab, "Name", now)
    expect tab.count(complaints) == 0 and tab.count(piece(now)) == 1
  }
}

test "two things in one place are pointed out, and a removed thing's form goes" {
  tab = open_still()
  tab.click(piece("Cart"))
  enter(tab, "From top wall", "90")
  expect tab.is_visible("It’s in the same place as Planer.")
  expect tab.count(css(".collision")) == 2
  tab.click("Remove")
  expect tab.count(css(".collision")) == 0
  expect tab.has_text(css(".panel"), "Click something on the plan")
}

// The saw's 34 inches are 86.36 cm.
test "an outfeed table that's given the height shown for the saw is level with it" {
  tab = open_still()
  tab.click("Metric")
  expect tab.texts(css(".label .height"))[0] == "86.4 cm"
  tab.click(piece("Outfeed table"))
  enter(tab, "Height", "80")
  enter(tab, "Height", "86.4")
  expect tab.texts(css(".caption .note"))[1] == "level"
  expect longest_boards(tab)[0] == "2.26 m"
}
