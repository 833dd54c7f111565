import test_tabs { css }
import ./helpers { add, badges, open_still }

with test_tabs

test "a new machine joins the report, where the board fits and it's in no other's way" {
  tab = open_still()
  before = badges(tab)
  add(tab, "Planer")
  expect tab.texts(css(".report .machine-name")).last() == "Planer 2"
  expect badges(tab) == before + ["Fits"]
  expect tab.texts(css(".summary b")) == ["Planer 2:"]
}

// The nearest free floor happens to suit a planer, but a bandsaw needs the search.
test "a new machine isn't left on free floor where the board wouldn't fit" {
  tab = open_still()
  before = badges(tab)
  add(tab, "Bandsaw")
  expect badges(tab) == before + ["Fits"]
}
