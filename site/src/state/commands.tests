import test_tabs
import ../views/helpers { open_still, piece, rect_of, verdict }

with test_tabs

test "keys turn, duplicate and remove what's picked, and change its wheels" {
  tab = open_still()
  tab.press_in(piece("Planer"), "w")
  tab.click("Check Table saw")
  expect verdict(tab)
    == "The 8 ft board won’t go through. Planer is in the outfeed path, and has no wheels."

  tab.press_in(piece("Cart"), "r")
  expect rect_of(tab, ".piece[aria-label=Cart] .body") == ["62", "30", "20", "32"]
  tab.press("d")
  expect tab.count(piece("Cart 2")) == 1

  tab.press_in(piece("Planer"), "delete")
  tab.press("delete")
  expect verdict(tab) == "The 8 ft board goes through."
  tab.click("Undo")
  expect tab.count(piece("Planer")) == 1 and tab.count(piece("Cart 2")) == 1
}

test "typing a letter to find something in the menu isn't a shortcut" {
  tab = open_still()
  tab.click(piece("Cart"))
  tab.click("Add")
  tab.press("d")
  expect tab.is_focused("Add Drum sander") and tab.is_disabled("Undo")
}
