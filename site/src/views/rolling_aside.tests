// What the page shows for Roll aside and Roll back.
import test_tabs { BrowserTab, css }
import ../rules/helpers as plans { garage_with, saw_garage, usual }
import ../rules/item { Item }
import ../rules/length { inch }
import ./helpers {
  badges, corner_of, enter, longest_boards, open_still, open_with, piece, point_at_floor, rect_of,
  verdict,
}

with test_tabs

// The bottom wall is nearer to the planer, but the house door is there.
test "rolling aside shows the board going through, and leaves the plan as it was" {
  tab = open_still()
  expect tab.count(css(".summary .mark.warning")) == 1
  tab.click("Roll aside")
  expect verdict(tab) == "With Planer rolled aside, the 8 ft board goes through."
  expect tab.count(css(".summary .mark.success")) == 1
  expect corner_of(tab, "Planer") == ["66", "0"] and rect_of(tab, "#plan .plank")[0] == "89"
  expect longest_boards(tab)[0] == "7 ft 5 in" and tab.is_disabled("Undo")
  tab.click("Roll back")
  expect corner_of(tab, "Planer") == ["66", "91"] and rect_of(tab, "#plan .plank")[0] == "96"
}

test "Enter rolls aside, and the button keeps the focus for rolling back" {
  tab = open_still()
  tab.press_in("Roll aside", "enter")
  expect corner_of(tab, "Planer") == ["66", "0"] and tab.is_focused("Roll back")
  expect verdict(tab) == "With Planer rolled aside, the 8 ft board goes through."
  tab.press("enter")
  expect corner_of(tab, "Planer") == ["66", "91"]
}

test "things roll back when the board, the plan or the machine changes" {
  tab = open_still()
  tab.click("Roll aside")
  tab.type("Board length", "120")
  expect corner_of(tab, "Planer") == ["66", "91"]
  tab.click("Roll aside")
  tab.press_in(piece("Cart"), "up")
  expect corner_of(tab, "Planer") == ["66", "91"]
  tab.click("Roll aside")
  tab.click("Check Bandsaw")
  expect corner_of(tab, "Planer") == ["66", "91"]
}

test "the board isn't still said to go through once its door is shut" {
  tab = open_still()
  tab.click("Garage")
  tab.click("Edit Garage door")
  tab.click("Roll aside")
  tab.click("It’s open")
  expect verdict(tab)
    == "The 8 ft board won’t go through. Garage door is in the infeed path, and is shut."
}

test "nor is it once it's too wide" {
  tab = open_still()
  tab.click("Roll aside")
  tab.click("Exact size")
  enter(tab, "Width of board", "49")
  expect verdict(tab)
    == "The 8 ft board won’t go through. This machine takes boards up to 48 in wide."
}

const chest = usual(2, :tool_chest, 170, 66)

test "a blocker is shown at the wall in all three views, and the report is as it was" {
  tab = open_with(saw_garage([chest]))
  expect tab.count(css("#side-view .aside")) == 0
  tab.click("Roll aside")
  expect verdict(tab) == "With Tool chest rolled aside, the 8 ft board goes through."
  expect corner_of(tab, "Tool chest") == ["170", "126"]
  expect rect_of(tab, ".track rect") == ["170", "66", "28", "18"]
  expect rect_of(tab, "#side-view .aside rect") == ["170", "-42", "28", "42"]
  expect tab.count(css("#side-view .profile[data-kind=tool_chest], .hits")) == 0
  expect longest_boards(tab) == ["4 ft 2 in"] and tab.texts(css(".report .rolled")) == ["10 ft"]
  expect badges(tab) == ["Roll 1"]

  // Seen square on, the foot of the bottom wall is drawn at 144 sin 36°.
  tab.click("3D")
  tab.type("Turn the model", "0")
  expect tab.count(css("#model .shadow[points$='198.00,84.64 170.00,84.64']")) == 1

  tab.click("Plan")
  tab.click("Roll back")
  expect corner_of(tab, "Tool chest") == ["170", "66"] and tab.count(css("#side-view .aside")) == 0
}

test "each blocker is drawn at its own wall, and what the board passes over stays" {
  tab = open_with(saw_garage([chest, usual(3, :dust_collector, 40, 56), usual(4, :cart, 136, 60)]))
  tab.click("Roll aside")
  expect verdict(tab)
    == "With Dust collector and Tool chest rolled aside, the 8 ft board goes through."
  expect ["Dust collector", "Tool chest", "Cart"].map(name => corner_of(tab, name).join(", "))
    == ["40, 0", "170, 126", "136, 60"]
  expect tab.count(css("#side-view .aside")) == 2
}

test "a blocker touches a wall that's off the grid, in either units" {
  var shop = saw_garage([chest])
  shop.resize(240 * inch, 144 * inch + inch / 2)
  tab = open_with(shop)
  for units in ["Inches", "Metric"] {
    tab.click(units)
    tab.click("Roll aside")
    expect corner_of(tab, "Tool chest") == ["170", "126.5"]
    tab.click("Roll back")
  }
}

// The saw's lane leaves less than 45 inches on either side, and 22 at either end.
fn open_narrow_garage(blocker: Item) -> BrowserTab {
  open_with(garage_with(240, 96, [
    usual(1, :table_saw, 105, 26),
    Item { ..blocker, has_wheels: true },
  ]))
}

const bench = Item { ..usual(2, :workbench, 170, 12), heading: :down }
const bench_on_plan = ".piece[aria-label=Workbench] .body"

test "a bench that only fits along the wall is turned, and the plan is left as it was" {
  tab = open_narrow_garage(bench)
  saved = tab.stored(:local, "workshop")
  tab.click("Roll aside")
  expect verdict(tab)
    == "With Workbench rolled aside, the 8 ft board goes through. Turn Workbench to fit."
  expect rect_of(tab, bench_on_plan) == ["147", "70", "72", "26"]
  expect longest_boards(tab) == ["4 ft 2 in"] and tab.texts(css(".report .rolled")) == ["10 ft"]
  expect tab.stored(:local, "workshop") == saved and tab.is_disabled("Undo")
  tab.click("Roll back")
  expect rect_of(tab, bench_on_plan) == ["170", "12", "26", "72"]
}

test "nothing is said of turning something that fits neither way" {
  tab = open_narrow_garage(Item {
    ..usual(2, :cart, 170, 12),
    length: 50 * inch,
    width: 50 * inch,
    height: 40 * inch,
  })

  tab.click("Roll aside")
  expect verdict(tab)
    == "With Cart rolled aside, the 8 ft board goes through. No place was found in the garage for Cart."
}

// Seen square on, a point is drawn at its own x, so the bench's shadow is from 147 to 219.
test "the bench is turned in 3D too" {
  tab = open_narrow_garage(bench)
  tab.click("Roll aside")
  tab.click("3D")
  tab.type("Turn the model", "0")
  expect tab.count(css("#model .shadow[points^='147.00,'][points*=' 219.00,']")) == 1
}

test "a bench that's shown turned stays under the pointer when it's dragged" {
  tab = open_narrow_garage(bench)
  tab.click("Roll aside")
  point_at_floor(tab, 215.0, 80.0, width: 240.0)
  tab.pointer_down()
  point_at_floor(tab, 225.0, 70.0, width: 240.0)
  tab.pointer_up()
  expect rect_of(tab, bench_on_plan) == ["157", "60", "72", "26"]
  tab.click("Undo")
  expect rect_of(tab, bench_on_plan) == ["170", "12", "26", "72"]
}
