import json
import test_tabs { BrowserTab, css }
import ../rules/garage { Door }
import ../rules/helpers as plans { garage_with, long_garage, saw, saw_garage, thing, usual }
import ../rules/item { Item }
import ../rules/length { Units, inch, millimeter }
import ./helpers {
  add, badges, choose, enter, longest_boards, open_still, open_with, piece, verdict,
}

with test_tabs

// Each size is exact in one of the units, and is rounded up or down when it's shown in the other.
const sizes: List<(Units, Int)> = [
  (:metric, 34 * inch),
  (:metric, 37 * inch),
  (:imperial, 900 * millimeter),
  (:imperial, 910 * millimeter),
]

// The saw and the bench are `size` high, the saw takes boards that wide, and its lane leads over
// the bench and out of the window.
fn open_plan(units: Units, size: Int) -> BrowserTab {
  var shop = long_garage([
    Item { ..saw, x: 275 * inch, height: size, widest_board: size },
    Item { ..thing(2, "Bench", 320, 70, 1), height: size },
  ])
  shop.put_door(Door {
    ..Door(3, :window, :right),
    offset: 48 * inch,
    width: 60 * inch,
    sill: size,
  })

  tab = open_still()
  tab.store(:local, "workshop", json.encode(shop))
  tab.click(units.label)
  tab
}

test "a figure that's copied from the page is the same as what it was copied from" {
  set_time_limit(120s)
  (units, size) = each(sizes)
  tab = open_plan(units, size)
  longest = [units.long(142 * inch)]

  // Each field is first given something else, as only a change is entered.
  for (name, field) in [
    ("Bench", "Height"), ("Table saw", "Table height"), ("Window", "Sill height"),
  ] {
    tab.click(piece(name))
    enter(tab, field, "20")
    enter(tab, field, units.number(size))
    expect longest_boards(tab) == longest and tab.texts(css(".caption .note")) == ["level"]
  }

  tab.click("Exact size")
  enter(tab, "Width of board", units.number(size))
  expect longest_boards(tab) == longest

  tab.press("escape")
  tab.click(piece("Table saw"))
  enter(tab, "Widest board", "20")
  enter(tab, "Widest board", units.number(size))
  expect longest_boards(tab) == longest
}

test "the fields take lengths as they're marked on a drawing" {
  tab = open_still()
  tab.click("Exact size")
  for (typed, shown) in [
    (`8'-6"`, "8 ft 6 in"),
    (`8'-6 1/2"`, "102 1/2 in"),
    (`8'--6"`, "102 1/2 in"),
  ] {
    enter(tab, "Length of board", typed)
    expect tab.texts(css(".board-length")) == [shown]
  }

  expect tab.count(css(".length-field [role=alert]")) == 1
  tab.press("escape")
  tab.click(piece("Cart"))
  enter(tab, "Height", "34½")
  expect tab.value("Height") == "34 1/2"
}

fn place(tab: BrowserTab, left: Str, top: Str) {
  enter(tab, "From left wall", left)
  enter(tab, "From top wall", top)
}

// The first machine's longest board and its badge, and what the side view says of each thing.
fn outcome(tab: BrowserTab) -> List<Text> {
  [longest_boards(tab)[0], badges(tab)[0]] + tab.texts(css(".caption .note"))
}

fn open_table_then_saw(height: Str) -> BrowserTab {
  tab = open_still()
  tab.click("Metric")
  choose(tab, "Start with an empty garage")
  add(tab, "Outfeed table")
  for figure in ["90", height] { enter(tab, "Height", figure) }

  place(tab, "350", "120")
  add(tab, "Table saw")
  tab.click("Feed right")
  place(tab, "270", "120")
  tab
}

test "a table that's typed as 86.4 cm is level with a saw that's added afterward" {
  tab = open_table_then_saw("86.4")
  expect outcome(tab) == ["3.08 m", "Fits", "level"]
  tab.click("Inches")
  expect outcome(tab) == ["10 ft 1 in", "Fits", "level"]
  tab.reload()
  expect outcome(tab) == ["10 ft 1 in", "Fits", "level"]
}

test "one that's a millimeter higher stops the board" {
  expect outcome(open_table_then_saw("86.5")) == ["0.41 m", "Stopped", "0.1 cm too tall"]
}

test "a height in centimeters isn't matched while the page is in inches, until it's entered again" {
  table = Item { ..usual(2, :outfeed_table, 135, 50), height: 30 * inch }
  tab = open_with(saw_garage([table]))
  tab.click(piece("Outfeed table"))
  enter(tab, "Height", "86.4 cm")
  expect tab.value("Height") == "34" and outcome(tab) == ["1 ft 3 in", "Stopped", "a hair too tall"]
  enter(tab, "Height", "34")
  expect outcome(tab) == ["10 ft", "Fits", "level"]
}

test "a machine that takes 33 cm takes the 33 cm slab that's chosen afterward" {
  for (widest, sentence) in [
    ("33", "The 213.4 cm board goes through."),
    ("32.9", "The 213.4 cm board won’t go through. This machine takes boards up to 32.9 cm wide."),
  ] {
    tab = open_still()
    tab.click("Metric")
    tab.type("Kind of board", "2×8 plank")
    tab.click(piece("Jointer"))
    enter(tab, "Widest board", widest)
    tab.type("Kind of board", "Live-edge slab")
    expect verdict(tab) == sentence
    tab.close()
  }
}

// 13.9 cm is shown as 5 1/2 in, and 40.7 cm as 16 in.
test "a width that's typed in inches isn't spoiled by the odd one that it was typed beside" {
  tab = open_with(garage_with(240, 144, [usual(1, :jointer, 96, 50)]))
  tab.click("Exact size")
  enter(tab, "Width of board", "13.9 cm")
  tab.click(piece("Jointer"))
  enter(tab, "Widest board", "5 1/2")
  tab.type("Kind of board", "Baseboard")
  expect badges(tab) == ["Stopped"]

  enter(tab, "Widest board", "40.7 cm")
  tab.click("Exact size")
  enter(tab, "Width of board", "16")
  add(tab, "Router table")
  expect not badges(tab).has("Too wide")
}

// As an earlier version saved it, the first table is a hair higher than the saw and the second.
const uneven_plan = garage_with(240, 144, [
  usual(1, :table_saw, 105, 50),
  Item { ..usual(2, :outfeed_table, 135, 50), height: 864 * millimeter },
  Item { ..usual(3, :outfeed_table, 69, 50), name: "Infeed table", width: 24 * inch, y: 68 * inch },
])

test "entering the figure again mends a saved plan, whichever thing it's entered for" {
  (name, field) =
    each(("Outfeed table", "Height"), ("Table saw", "Table height"), ("Infeed table", "Height"))
  tab = open_with(uneven_plan)
  for (units, figure, key) in [
    ("Metric", "86.4", "enter"), ("Metric", "86.4", "tab"), ("Metric", "", "enter"),
    ("Inches", "34", "enter"),
  ] {
    tab.click(units)
    tab.click(piece(name))
    expect tab.texts(css(".caption .note")).has("a hair too tall")
    if figure != "" { tab.type(field, figure) }
    tab.press_in(field, key)
    expect outcome(tab)[1..] == ["Fits", "level", "level"]
    tab.click("Undo")
  }
}

test "so does entering a width again, for the machine or for the board" {
  tab = open_with(garage_with(240, 144, [
    Item { ..usual(1, :jointer, 96, 50), widest_board: 330 * millimeter },
  ]))
  tab.click("Metric")
  tab.type("Kind of board", "Live-edge slab")
  expect outcome(tab)[1] == "Too wide"
  (opener, field) = each((piece("Jointer"), "Widest board"), ("Exact size", "Width of board"))
  tab.click(opener)
  enter(tab, field, "33")
  expect outcome(tab)[1] == "Fits"
}

test "Enter changes nothing in a field that has nothing to mend" {
  tab = open_still()
  tab.click("Metric")
  tab.click(piece("Table saw"))
  for field in ["Table height", "Width", "From left wall", "Widest board"] {
    tab.press_in(field, "enter")
  }

  enter(tab, "Width", "111.8")
  tab.click(piece("Planer"))
  enter(tab, "Table height", "94")
  expect tab.is_disabled("Undo")
}

test "the slab is still the slab once its own width has been entered" {
  tab = open_still()
  tab.click("Metric")
  tab.type("Kind of board", "Live-edge slab")
  tab.click("Exact size")
  enter(tab, "Width of board", "33")
  expect tab.value("Kind of board") == "slab"
}

test "a complaint outlasts leaving a field whose height matches another's" {
  tab = open_still()
  tab.click(piece("Outfeed table"))
  tab.type("Height", "tall")
  tab.press("tab")
  expect tab.has_text(css(".length-field [role=alert]"), "“tall” won’t do.")
}
