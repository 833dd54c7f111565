import json
import random
import test_tabs { BrowserTab, css }
import ../rules/helpers as plans { garage_with, usual }
import ../rules/item { Heading, Item, Name }
import ../rules/length { inch }
import ./helpers {
  have_no_overlap, odd_names, open_still, open_with, piece, rect_of, screens, verdict,
}

with test_tabs

test "the side view shows what's in the saw's lane, at its real height" {
  tab = open_still()
  expect tab.texts(css(".caption .name")) == ["Planer", "Outfeed table", "Workbench"]
  expect tab.texts(css(".caption .note")) == ["19 in too tall", "level", "out of reach"]
  expect tab.texts(css(".hits .name")) == ["Planer"]
  expect rect_of(tab, "#side-view .plank") == ["96", "-35.5", "96", "1.5"]
  expect rect_of(tab, "#side-view [data-kind=workbench] .body") == ["0", "-36", "26", "36"]
  expect tab.texts(css(".measure text")) == ["26 ft 7 in infeed", "7 ft 5 in outfeed"]
}

test "the planer's board passes over what stopped the saw's" {
  tab = open_still()
  tab.click("Check Planer")
  expect tab.texts(css(".caption .name")) == ["Table saw", "Outfeed table", "Workbench"]
  expect tab.texts(css(".caption .note")) == ["3 in below", "3 in below", "1 in below"]
  expect rect_of(tab, "#side-view .plank") == ["0", "-38.5", "96", "1.5"]
}

test "the jointer's board passes under the lumber rack" {
  tab = open_still()
  tab.click("Check Jointer")
  expect tab.texts(css(".caption .note")) == ["out of reach", "14 1/2 in above"]
  expect tab.texts(css(".measure text")) == ["8 ft 6 in infeed", "11 ft 4 in outfeed"]
}

test "a lane that runs down the plan is shown from top to bottom" {
  tab = open_still()
  tab.click(piece("Bandsaw"))
  tab.click("Feed down")
  expect rect_of(tab, "#side-view [data-kind=table_saw] .body") == ["78", "-34", "44", "34"]
  expect rect_of(tab, "#side-view .plank") == ["-50", "-44.5", "96", "1.5"]
  expect tab.texts(css(".measure text")) == ["3 ft 10 in infeed", "11 ft 2 in outfeed"]
}

// The cart is too big for either side of the lane, so it goes to the top wall past the path's end.
test "what's been rolled clear along the lane is out of reach" {
  cart = Item { ..usual(2, :cart, 170, 12), length: 50 * inch, width: 50 * inch, height: 40 * inch }
  tab = open_with(garage_with(300, 96, [usual(1, :table_saw, 105, 26), cart]))
  tab.click("Roll aside")
  expect rect_of(tab, "#side-view [data-kind=cart] .body") == ["218", "-40", "50", "40"]
  expect tab.texts(css(".caption .note")) == ["out of reach"]
  expect tab.count(css(".hits")) == 0
}

// The blade is at 120 inches.
fn open_with_posts(posts: [(Name, Int)]) -> BrowserTab {
  open_with(
    garage_with(
      240,
      96,
      [usual(1, :table_saw, 105, 26)] + List.filled_by(posts.size, i => {
        Item { ..usual(i + 2, :post, posts[i].1, 43), name: posts[i].0 }
      }),
    )
  )
}

test "a post that the board only touches is out of reach, until the board is an inch longer" {
  tab = open_with_posts([("Far post", 216)])
  expect verdict(tab) == "The 8 ft board goes through."
  expect tab.texts(css(".caption .note")) == ["out of reach"] and tab.count(css(".hits")) == 0
  tab.type("Board length", "97")
  expect tab.texts(css(".hits .note")) == ["62 in too tall"]
}

test "posts that stand close together each have a label that can be read" {
  tab = open_with_posts([("Near post", 200), ("Middle post", 208), ("Far post", 216)])
  for (width, height) in screens {
    tab.resize(width, height)
    expect have_no_overlap(tab, "#side-view text")
    expect tab.texts(css(".hits text"))
      == ["Near post", "62 in too tall", "Middle post", "62 in too tall"]
    expect tab.texts(css(".caption:not(.hits) text")) == ["Far post", "out of reach"]
  }
}

// The saw's height and the two clear distances are labels too. A low table, or things on both sides
// of the blade, bring those together.
test "no labels overlap, whatever is in the lane and however large the garage is" {
  set_time_limit(120s)
  var draw = random.new(each(0..4))
  tab = open_still()
  for _ in 0..6 {
    (width, heading) = (200 + draw.below(390), Heading.all[2 * draw.below(2)])
    saw = Item { ..usual(1, :table_saw, width / 2, 26), heading, height: draw.below(45) * inch }
    things = List.filled_by(1 + draw.below(20), i => Item {
      ..usual(i + 2, :post, width / 2 - 40 + draw.below(110), 43),
      name: odd_names[draw.below(odd_names.size)],
      width: 12 * inch,
      height: (1 + draw.below(60)) * inch,
      off_floor: draw.below(2) * draw.below(90) * inch,
    })

    tab.store(:local, "workshop", json.encode(garage_with(width, 96, [saw] + things)))
    for (across, down) in screens {
      tab.resize(across, down)
      expect tab.count(css(".caption")) > 0 and have_no_overlap(tab, "#side-view text")
    }
  }
}

// The low posts are numbered from the blade outward, and Last 0 is beyond them all.
test "where labels can't all fit, the blockers' are kept, and then those nearest the cutter" {
  tab = open_still()
  for (height, is_blocking) in [(96, true), (20, false)] {
    crowd = List.filled_by(10, i => Item {
      ..usual(i + 2, :post, 189 - i, 43),
      name: "Low {9 - i}",
      height: 20 * inch,
    })

    last = Item { ..usual(12, :post, 190, 43), name: "Last 0", height: height * inch }
    shop = garage_with(240, 96, [usual(1, :table_saw, 105, 26), last] + crowd)
    tab.store(:local, "workshop", json.encode(shop))
    shown = tab.texts(css(".caption .name"))
    low = shown.filter(name => name != "Last 0")
    expect shown.has("Last 0") == is_blocking and 2 <= low.size < 10
    expect low.sorted() == List.filled_by(low.size, i => "Low {i}")
  }
}

test "the longest view, whose lettering is the largest, has room for a label on a phone" {
  saw = Item { ..usual(1, :table_saw, 0, 26), height: 36 * inch }
  tab = open_with(garage_with(590, 96, [saw, usual(2, :post, 200, 43)]))
  tab.type("Board length", "288")
  tab.resize(390, 800)
  expect tab.texts(css(".hits text")) == ["Post", "60 in too tall"]
    and have_no_overlap(tab, "#side-view text")
}
