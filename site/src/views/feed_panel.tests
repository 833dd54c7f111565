import test_tabs { BrowserTab, css, open_tab, wait }
import ../rules/helpers as plans { garage_with, usual }
import ../rules/item { Item }
import ../rules/length { inch }
import ./helpers {
  corner_of, enter, longest_boards, open_still, open_with, piece, point_at_floor, rect_of, verdict,
}

with test_tabs

test "the board starts at the blade, slides over the outfeed table and stops at the planer" {
  tab = open_tab("/")
  tab.set_frame_rate(10)
  for _ in 0..2 {
    expect rect_of(tab, "#plan .plank")[0] == "185"
    expect tab.count(css("#plan .bump")) == 0
    wait(3s)
    expect rect_of(tab, "#plan .plank")[0] == "96"
    expect tab.count(css("#plan .bump")) == 1
    tab.click("Feed again")
  }

  expect verdict(tab) == "The 8 ft board goes through once you roll aside Planer."
}

test "only what's in the board's way is outlined" {
  tab = open_still()
  expect rect_of(tab, ".blocker[data-blocking=rolls]") == ["66", "91", "30", "22"]
  expect tab.count(css(".blocker")) == 1
  tab.type("Board length", "160")
  expect rect_of(tab, ".blocker[data-blocking=fixed]") == ["0", "66", "26", "72"]
  expect verdict(tab)
    == "The 13 ft 4 in board won’t go through. Workbench is in the outfeed path, and has no wheels."
}

test "a board that fits ends up past the cutter" {
  tab = open_still()
  tab.click("Check Jointer")
  expect rect_of(tab, "#plan .plank") == ["128", "162.375", "96", "7.25"]
  expect tab.count(css(".blocker, .bump")) == 0
  expect verdict(tab) == "The 8 ft board goes through."
}

test "a board that can't be lined up stays at the start" {
  tab = open_still()
  tab.click("Check Jointer")
  tab.type("Board length", "108")
  expect rect_of(tab, "#plan .plank.stuck") == ["20", "162.375", "108", "7.25"]
  expect tab.attribute(css("#plan .bump"), "transform") == "translate(26 166)"
}

test "rolling aside shows the board going through, and leaves the plan as it was" {
  tab = open_still()
  expect tab.count(css(".summary .mark.warning")) == 1
  tab.click("Roll aside")
  expect verdict(tab) == "With Planer rolled aside, the 8 ft board goes through."
  expect tab.count(css(".summary .mark.success")) == 1
  expect corner_of(tab, "Planer") == ["57", "91"] and rect_of(tab, "#plan .plank")[0] == "89"
  expect longest_boards(tab)[0] == "7 ft 5 in" and tab.is_disabled("Undo")
  tab.click("Roll back")
  expect corner_of(tab, "Planer") == ["66", "91"] and rect_of(tab, "#plan .plank")[0] == "96"
}

test "things roll back when the board, the plan or the machine changes" {
  tab = open_still()
  tab.click("Roll aside")
  tab.type("Board length", "120")
  expect corner_of(tab, "Planer") == ["66", "91"]
  tab.click("Roll aside")
  tab.press_in(piece("Cart"), "up")
  expect corner_of(tab, "Planer") == ["66", "91"]
  tab.click("Roll aside")
  tab.click("Check Bandsaw")
  expect corner_of(tab, "Planer") == ["66", "91"]
}

test "the board isn't still said to go through once its door is shut" {
  tab = open_still()
  tab.click("Garage")
  tab.click("Edit Garage door")
  tab.click("Roll aside")
  tab.click("It’s open")
  expect verdict(tab)
    == "The 8 ft board won’t go through. Garage door is in the infeed path, and is shut."
}

test "nor is it once it's too wide" {
  tab = open_still()
  tab.click("Roll aside")
  tab.click("Exact size")
  enter(tab, "Width of board", "49")
  expect verdict(tab)
    == "The 8 ft board won’t go through. This machine takes boards up to 48 in wide."
}

// The saw's lane leaves less than 45 inches on either side, and 22 at either end.
fn open_narrow_garage(blocker: Item) -> BrowserTab {
  open_with(garage_with(240, 96, [
    usual(1, :table_saw, 105, 26),
    Item { ..blocker, has_wheels: true },
  ]))
}

const bench = Item { ..usual(2, :workbench, 170, 12), heading: :down }
const bench_on_plan = ".piece[aria-label=Workbench] .body"

test "a bench that only fits along the wall is turned, and the plan is left as it was" {
  tab = open_narrow_garage(bench)
  saved = tab.stored(:local, "workshop")
  tab.click("Roll aside")
  expect verdict(tab)
    == "With Workbench rolled aside, the 8 ft board goes through. Turn Workbench to fit."
  expect rect_of(tab, bench_on_plan).map(it => it.first_bytes(4)) == ["147", "51.4", "72", "26"]
  expect longest_boards(tab) == ["4 ft 2 in"] and tab.texts(css(".report .rolled")) == ["10 ft"]
  expect tab.stored(:local, "workshop") == saved and tab.is_disabled("Undo")
  tab.click("Roll back")
  expect rect_of(tab, bench_on_plan) == ["170", "12", "26", "72"]
}

test "nothing is said of turning something that fits neither way" {
  tab = open_narrow_garage(Item {
    ..usual(2, :cart, 170, 12),
    length: 50 * inch,
    width: 50 * inch,
    height: 40 * inch,
  })

  tab.click("Roll aside")
  expect verdict(tab)
    == "With Cart rolled aside, the 8 ft board goes through. No place was found in the garage for Cart."
}

// Seen square on, a point is drawn at its own x, so the bench's shadow is from 147 to 219.
test "the bench is turned in 3D too" {
  tab = open_narrow_garage(bench)
  tab.click("Roll aside")
  tab.click("3D")
  tab.type("Turn the model", "0")
  expect tab.count(css("#model .shadow[points^='147.00,'][points*=' 219.00,']")) == 1
}

test "a bench that's shown turned stays under the pointer when it's dragged" {
  tab = open_narrow_garage(bench)
  tab.click("Roll aside")
  point_at_floor(tab, 215.0, 60.0, width: 240.0)
  tab.pointer_down()
  point_at_floor(tab, 225.0, 70.0, width: 240.0)
  tab.pointer_up()
  expect rect_of(tab, bench_on_plan) == ["157", "61", "72", "26"]
  tab.click("Undo")
  expect rect_of(tab, bench_on_plan) == ["170", "12", "26", "72"]
}
