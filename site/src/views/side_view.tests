import test_tabs { BrowserTab, css }
import ../rules/helpers as plans { garage_with, usual }
import ../rules/item { Item, Name }
import ./helpers { open_still, open_with, piece, rect_of, verdict }

with test_tabs

test "the side view shows what's in the saw's lane, at its real height" {
  tab = open_still()
  expect tab.texts(css(".caption .name")) == ["Planer", "Outfeed table", "Workbench"]
  expect tab.texts(css(".caption .note")) == ["19 in too tall", "level", "out of reach"]
  expect tab.texts(css(".hits .name")) == ["Planer"]
  expect rect_of(tab, "#side-view .plank") == ["96", "-35.5", "96", "1.5"]
  expect rect_of(tab, "#side-view [data-kind=workbench] .body") == ["0", "-36", "26", "36"]
  expect tab.texts(css(".measure text")) == ["26 ft 7 in infeed", "7 ft 5 in outfeed"]
}

test "the planer's board passes over what stopped the saw's" {
  tab = open_still()
  tab.click("Check Planer")
  expect tab.texts(css(".caption .name")) == ["Table saw", "Outfeed table", "Workbench"]
  expect tab.texts(css(".caption .note")) == ["3 in below", "3 in below", "1 in below"]
  expect rect_of(tab, "#side-view .plank") == ["0", "-38.5", "96", "1.5"]
}

test "the jointer's board passes under the lumber rack" {
  tab = open_still()
  tab.click("Check Jointer")
  expect tab.texts(css(".caption .note")) == ["out of reach", "14 1/2 in above"]
  expect tab.texts(css(".measure text")) == ["8 ft 6 in infeed", "11 ft 4 in outfeed"]
}

test "a lane that runs down the plan is shown from top to bottom" {
  tab = open_still()
  tab.click(piece("Bandsaw"))
  tab.click("Feed down")
  expect rect_of(tab, "#side-view [data-kind=table_saw] .body") == ["78", "-34", "44", "34"]
  expect rect_of(tab, "#side-view .plank") == ["-50", "-44.5", "96", "1.5"]
  expect tab.texts(css(".measure text")) == ["3 ft 10 in infeed", "11 ft 2 in outfeed"]
}

test "what's been rolled clear along the lane is out of reach" {
  tab = open_still()
  tab.click("Roll aside")
  expect tab.texts(css(".caption .note")) == ["out of reach", "level", "out of reach"]
  expect tab.count(css(".hits")) == 0
}

// The blade is at 120 inches.
fn open_with_posts(posts: [(Name, Int)]) -> BrowserTab {
  open_with(
    garage_with(
      240,
      96,
      [usual(1, :table_saw, 105, 26)] + List.filled_by(posts.size, i => {
        Item { ..usual(i + 2, :post, posts[i].1, 43), name: posts[i].0 }
      }),
    )
  )
}

test "a post that the board only touches is out of reach, until the board is an inch longer" {
  tab = open_with_posts([("Far post", 216)])
  expect verdict(tab) == "The 8 ft board goes through."
  expect tab.texts(css(".caption .note")) == ["out of reach"] and tab.count(css(".hits")) == 0
  tab.type("Board length", "97")
  expect tab.texts(css(".hits .note")) == ["62 in too tall"]
}

const screens = [(1440, 900), (390, 800)]

fn have_no_overlap(tab: BrowserTab) -> Bool {
  lines = tab.bounding_boxes(css("#side-view text"))
  every later in 0..lines.size {
    every earlier in 0..later { not lines[earlier].overlaps(lines[later]) }
  }
}

test "posts that stand close together each have a label that can be read" {
  tab = open_with_posts([("Near post", 200), ("Middle post", 208), ("Far post", 216)])
  for (width, height) in screens {
    tab.resize(width, height)
    expect have_no_overlap(tab)
    expect tab.texts(css(".hits text"))
      == ["Near post", "62 in too tall", "Middle post", "62 in too tall"]
    expect tab.texts(css(".caption:not(.hits) text")) == ["Far post", "out of reach"]
  }
}
