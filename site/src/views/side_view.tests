import test_tabs { css }
import ./helpers { open_still, piece, rect_of }

with test_tabs

test "the side view shows what's in the saw's lane, at its real height" {
  tab = open_still()
  expect tab.texts(css(".caption .name")) == ["Planer", "Outfeed table", "Workbench"]
  expect tab.texts(css(".caption .note")) == ["19 in too tall", "level", "2 in too tall"]
  expect rect_of(tab, "#side-view .plank") == ["96", "-35.5", "96", "1.5"]
  expect rect_of(tab, "#side-view [data-kind=workbench] .body") == ["0", "-36", "26", "36"]
  expect tab.texts(css(".measure text")) == ["26 ft 7 in infeed", "7 ft 5 in outfeed"]
}

test "the planer's board passes over what stopped the saw's" {
  tab = open_still()
  tab.click("Check Planer")
  expect tab.texts(css(".caption .name")) == ["Table saw", "Outfeed table", "Workbench"]
  expect tab.texts(css(".caption .note")) == ["3 in below", "3 in below", "1 in below"]
  expect rect_of(tab, "#side-view .plank") == ["0", "-38.5", "96", "1.5"]
}

test "the jointer's board passes under the lumber rack" {
  tab = open_still()
  tab.click("Check Jointer")
  expect tab.texts(css(".caption .note")) == ["28 in too tall", "14 1/2 in above"]
  expect tab.texts(css(".measure text")) == ["8 ft 6 in infeed", "11 ft 4 in outfeed"]
}

test "a lane that runs down the plan is shown from top to bottom" {
  tab = open_still()
  tab.click(piece("Bandsaw"))
  tab.click("Feed down")
  expect rect_of(tab, "#side-view [data-kind=table_saw] .body") == ["78", "-34", "44", "34"]
  expect rect_of(tab, "#side-view .plank") == ["-50", "-44.5", "96", "1.5"]
  expect tab.texts(css(".measure text")) == ["3 ft 10 in infeed", "11 ft 2 in outfeed"]
}
