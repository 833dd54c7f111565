import json
import test_tabs { BrowserTab, css }
import ../rules/garage { Door }
import ../rules/helpers as plans { saw, shop_with, thing }
import ../rules/item { Item }
import ../rules/length { Units, inch, millimeter }
import ./helpers { enter, longest_boards, open_still, piece }

with test_tabs

// Each size is exact in one of the units, and is rounded up or down when it's shown in the other.
const sizes: List<(Units, Int)> = [
  (:metric, 34 * inch),
  (:metric, 37 * inch),
  (:imperial, 900 * millimeter),
  (:imperial, 910 * millimeter),
]

// The saw and the bench are `size` high, the saw takes boards that wide, and its lane leads over
// the bench and out of the window.
fn open_plan(units: Units, size: Int) -> BrowserTab {
  var shop = shop_with([
    Item { ..saw, x: 275 * inch, height: size, widest_board: size },
    Item { ..thing(2, "Bench", 320, 70, 1), height: size },
  ])
  shop.put_door(Door {
    ..Door(3, :window, :right),
    offset: 48 * inch,
    width: 60 * inch,
    sill: size,
  })

  tab = open_still()
  tab.store(:local, "workshop", json.encode(shop))
  tab.click(units.label)
  tab
}

test "a figure that's copied from the page is the same as what it was copied from" {
  set_time_limit(120s)
  (units, size) = each(sizes)
  tab = open_plan(units, size)
  longest = [units.long(142 * inch)]

  // Each field is first given something else, as only a change is entered.
  for (name, field) in [
    ("Bench", "Height"), ("Table saw", "Table height"), ("Window", "Sill height"),
  ] {
    tab.click(piece(name))
    enter(tab, field, "20")
    enter(tab, field, units.number(size))
    expect longest_boards(tab) == longest and tab.texts(css(".caption .note")) == ["level"]
  }

  tab.click("Exact size")
  enter(tab, "Width of board", units.number(size))
  expect longest_boards(tab) == longest

  tab.press("escape")
  tab.click(piece("Table saw"))
  enter(tab, "Widest board", "20")
  enter(tab, "Widest board", units.number(size))
  expect longest_boards(tab) == longest
}

test "the fields take lengths as they're marked on a drawing" {
  tab = open_still()
  tab.click("Exact size")
  for (typed, shown) in [
    (`8'-6"`, "8 ft 6 in"),
    (`8'-6 1/2"`, "102 1/2 in"),
    (`8'--6"`, "102 1/2 in"),
  ] {
    enter(tab, "Length of board", typed)
    expect tab.texts(css(".board-length")) == [shown]
  }

  expect tab.count(css(".length-field [role=alert]")) == 1
  tab.press("escape")
  tab.click(piece("Cart"))
  enter(tab, "Height", "34½")
  expect tab.value("Height") == "34 1/2"
}
