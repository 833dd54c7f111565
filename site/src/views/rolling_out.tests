// What the page shows for Roll out, and the figures that it gives.
import test_tabs { BrowserTab, css, wait }
import ../rules/helpers as plans {
  across_garage, figures_in, garage_with, parked_planer, planer_garage, usual,
}
import ../rules/item { Item }
import ../rules/length { centimeter, inch }
import ../rules/shop { Shop }
import ./helpers {
  badges, corner_of, enter, longest_boards, open_still, open_with, piece, point_at_floor, rect_of,
  settle, verdict,
}

with test_tabs

const roll_out = css("button.roll", text: "Roll out")

// Its board needs 96 inches beyond the cutter, which is 15 from its end.
test "the example's planer is rolled out with nothing else moved, and the plan is left as it was" {
  tab = open_still()
  tab.click("Check Planer")
  settle(tab)
  expect verdict(tab) == "The 8 ft board goes through once you roll out Planer."
  expect tab.count(css(".summary .mark.warning")) == 1
  tab.click(roll_out)
  expect corner_of(tab, "Planer") == ["81", "91"] and tab.count(css(".track")) == 1
  expect longest_boards(tab)[1] == "6 ft 9 in" and tab.is_disabled("Undo")
  expect tab.texts(css(".shared-space li b")) == ["3.2 sq ft", "1.2 sq ft"]
  expect tab.stored(:local, "workshop") is none
  tab.reload()
  expect corner_of(tab, "Planer") == ["66", "91"]
}

fn open_planer_garage(others: [Item]) -> BrowserTab {
  tab = open_with(planer_garage(others))
  settle(tab)
  tab
}

test "rolling out is shown in all three views, with the parked place outlined" {
  tab = open_planer_garage([])
  tab.click(roll_out)
  expect verdict(tab)
    == "With Planer rolled out, the 8 ft board goes through. "
      + "Put Planer 6 ft 9 in from the left wall and 2 ft from the top wall, feeding right."
  expect tab.count(css(".summary .mark.success")) == 1
    and tab.count(css(".bump, .no-standing")) == 0
  expect corner_of(tab, "Planer") == ["81", "24"]
  expect rect_of(tab, ".track rect") == ["0", "0", "30", "22"]
  expect rect_of(tab, "#plan .plank") == ["96", "31.375", "96", "7.25"]
  expect rect_of(tab, ".lane .path") == ["0", "31.375", "192", "7.25"]
  expect rect_of(tab, ".lane .standing-room") == ["84", "0", "24", "24"]
  expect rect_of(tab, "#side-view [data-kind=planer] .body") == ["81", "-37", "30", "37"]
  expect rect_of(tab, "#side-view .plank") == ["96", "-38.5", "96", "1.5"]

  tab.click("3D")
  tab.type("Turn the model", "0")
  expect tab.count(css("#model .shadow[points^='81.00,'][points*=' 111.00,']")) == 1
  expect tab.count(css("#model .marking [points^='84.00,'][points*=' 108.00,']")) == 1
  expect tab.count(css("#model [data-paint=wood] .top[points*=' 192.00,']")) == 1
}

test "there's no offer for a board that's an inch too long, or a planer without wheels" {
  tab = open_planer_garage([])
  tab.type("Board length", "97")
  settle(tab)
  expect verdict(tab).starts_with("The 8 ft 1 in board won’t go through.")
  expect tab.count(css("button.roll")) == 0
  tab.type("Board length", "96")
  tab.press_in(piece("Planer"), "w")
  settle(tab)
  expect verdict(tab).starts_with("The 8 ft board won’t go through.")
  expect tab.count(css("button.roll")) == 0
}

test "what's in the planer's place or its path is named, and rolled aside" {
  workbench = across_garage(2, :workbench, 90)
  expect verdict(open_planer_garage([workbench]))
    == "The 8 ft board goes through once you roll out Planer and roll aside Workbench."

  tab = open_planer_garage([across_garage(3, :tool_chest, 170), workbench])
  expect verdict(tab)
    == "The 8 ft board goes through once you roll out Planer and roll aside Workbench and Tool chest."
  tab.click(roll_out)
  expect verdict(tab)
    == "With Planer rolled out and Workbench and Tool chest rolled aside, the 8 ft board goes through. "
      + "Put Planer 6 ft 9 in from the left wall and 2 ft from the top wall, feeding right. "
      + "Turn Tool chest to fit."
  expect corner_of(tab, "Workbench") == ["111", "0"] and tab.count(css(".track")) == 3
  expect tab.count(css(".collision, .blocker")) == 0
}

test "a rolled-out machine's blocker is pushed to a wall, across the path at the working spot" {
  shelves = Item { ..usual(2, :shelves, 0, 0), heading: :down, length: 60 * inch }
  tab = open_with(garage_with(192, 144, [
    Item { ..usual(1, :planer, 40, 0), has_wheels: true },
    shelves,
    Item { ..shelves, id: 3, y: 84 * inch },
    usual(4, :tool_chest, 150, 62),
  ]))

  settle(tab)
  tab.click(roll_out)
  expect corner_of(tab, "Planer") == ["81", "53"] and corner_of(tab, "Tool chest") == ["150", "0"]
  expect rect_of(tab, "#side-view .aside rect") == ["150", "-42", "28", "42"]
}

test "a cart that needn't move is left where it is" {
  tab = open_planer_garage([usual(2, :cart, 81, 0)])
  expect verdict(tab) == "The 8 ft board goes through once you roll out Planer."
  tab.click(roll_out)
  expect corner_of(tab, "Planer") == ["81", "44"] and corner_of(tab, "Cart") == ["81", "0"]
}

type Ending = roll_back | edit_plan | other_board | other_machine

test "Roll back, an edit, or another board or machine puts the planer back" {
  tab = open_planer_garage([usual(2, :miter_saw, 130, 70)])
  for ending in Ending.all {
    tab.click("Check Planer")
    settle(tab)
    tab.click(roll_out)
    expect corner_of(tab, "Planer") != ["0", "0"]
    match ending {
      :roll_back => tab.click("Roll back")
      :edit_plan => tab.press_in(piece("Planer"), "w")
      :other_board => tab.type("Board length", "90")
      :other_machine => tab.click("Check Miter saw")
    }

    expect corner_of(tab, "Planer") == ["0", "0"] and tab.count(css(".track")) == 0
    if ending == :edit_plan { tab.click("Undo") }
  }
}

test "a spot that was found for one board isn't offered for another" {
  tab = open_planer_garage([])
  tab.type("Board length", "60")
  expect verdict(tab) == "Choosing a spot to roll it out to…" and tab.count(roll_out) == 0
  settle(tab)
  tab.click(roll_out)
  expect corner_of(tab, "Planer") == ["45", "24"]
}

test "a planer that's rolled out stays there when the units change" {
  tab = open_planer_garage([])
  tab.click(roll_out)
  tab.click("Metric")
  expect corner_of(tab, "Planer") == ["81", "24"] and tab.is_visible("Roll back")
  expect verdict(tab)
    .ends_with("205.74 cm from the left wall and 61 cm from the top wall, feeding right.")
}

test "the planer rolls out first, and then the board slides through it" {
  tab = open_planer_garage([])
  tab.set_reduced_motion(false)
  tab.set_frame_rate(10)
  tab.click(roll_out)
  expect corner_of(tab, "Planer") == ["0", "0"]
  wait(3s)
  expect corner_of(tab, "Planer") == ["81", "24"] and rect_of(tab, "#plan .plank")[0] == "96"
}

test "a planer that's dragged from its working spot is parked where it's dropped" {
  tab = open_planer_garage([])
  tab.click(roll_out)
  point_at_floor(tab, 85.0, 28.0, width: 192.0)
  tab.pointer_down()
  point_at_floor(tab, 85.0, 38.0, width: 192.0)
  tab.pointer_up()
  expect corner_of(tab, "Planer") == ["81", "34"] and verdict(tab) == "The 8 ft board goes through."
  tab.click("Undo")
  expect corner_of(tab, "Planer") == ["0", "0"]
}

// Rolls the planer out and back, and enters the two figures that were given, which it returns.
fn put_planer_as_told(tab: BrowserTab) -> List<Text> {
  settle(tab)
  tab.click(roll_out)
  figures = figures_in(verdict(tab))
  tab.click("Roll back")
  tab.click(piece("Planer"))
  enter(tab, "From left wall", figures[0])
  enter(tab, "From top wall", figures[1])
  settle(tab)
  figures
}

fn row(tab: BrowserTab) -> List<Text> { longest_boards(tab) + badges(tab) }

const planer_by_the_wall = Item { ..parked_planer, y: 60 * inch }

test "the position that Roll out gives takes the board, in metric as in inches" {
  (units, figures, longest) =
    each(("Metric", "205.74 cm, 152 cm", "2.43 m"), ("Inches", "6 ft 9 in, 5 ft", "8 ft"))
  tab = open_with(garage_with(192, 144, [planer_by_the_wall]))
  tab.click(units)
  given = put_planer_as_told(tab)
  expect row(tab) == [longest, "Fits"]
  expect given.join(", ") == figures
}

fn open_metric_garage(planer: Item) -> BrowserTab {
  var shop = Shop(500 * centimeter, 400 * centimeter)
  shop.put(planer)
  tab = open_with(shop)
  tab.click("Exact size")
  enter(tab, "Length of board", "250 cm")
  tab.press("escape")
  tab
}

test "it does so in inches for a garage and a board that were measured in metric" {
  tab = open_metric_garage(planer_by_the_wall)
  given = put_planer_as_told(tab)
  expect row(tab) == ["8 ft 2 in", "Fits"]
  expect given == ["83.425 in", "5 ft"]
}

// 83 7/16 in is a third of a millimeter past the spot.
test "it does so when the field already shows the figure that's given" {
  tab = open_metric_garage(Item { ..planer_by_the_wall, x: 83 * inch + 7 * inch / 16 })
  tab.click("Metric")
  tab.click(piece("Planer"))
  expect tab.value("From left wall") == "211.9"
  settle(tab)
  tab.click(roll_out)
  expect figures_in(verdict(tab)) == ["211.9 cm", "152 cm"]
  enter(tab, "From left wall", "211.9")
  expect row(tab) == ["2.50 m", "Fits"]
}

test "the figures for a turned machine work once its feed direction has been set" {
  tab = open_with(garage_with(96, 192, [parked_planer]))
  settle(tab)
  tab.click(roll_out)
  expect verdict(tab)
    .ends_with("Put Planer 4 in from the left wall and 6 ft 9 in from the top wall, feeding down.")

  tab.click("Roll back")
  tab.click(piece("Planer"))
  tab.click("Feed down")
  enter(tab, "From left wall", "4 in")
  enter(tab, "From top wall", "6 ft 9 in")
  expect row(tab) == ["8 ft", "Fits"]
}
