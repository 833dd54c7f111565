import test_tabs { BrowserTab, css, open_blank_tab, wait }
import ../views/helpers { corner_of, on_sheet, open_still, piece, point_at_floor, sheet }

with test_tabs

// Takes hold of the cart, whose corner is at (56, 36), and brings it into the saw's lane.
fn hold_cart(tab: BrowserTab) {
  point_at_floor(tab, 70.0, 46.0)
  tab.pointer_down()
  point_at_floor(tab, 90.0, 80.0)
  point_at_floor(tab, 114.0, 102.0)
}

test "a drag moves a thing, is saved, and is one step to undo" {
  tab = open_still()
  expect tab.is_disabled("Undo")
  hold_cart(tab)
  expect tab.texts(css(".caption .note")).has("4 in below")
  tab.pointer_up()
  expect corner_of(tab, "Cart") == ["100", "92"]
  tab.click("Undo")
  expect corner_of(tab, "Cart") == ["56", "36"] and tab.is_disabled("Undo")
  tab.press("ctrl+shift+z")
  tab.reload()
  expect corner_of(tab, "Cart") == ["100", "92"]
}

test "Escape puts a dragged thing back" {
  tab = open_still()
  hold_cart(tab)
  tab.press("escape")
  point_at_floor(tab, 120.0, 120.0)
  tab.pointer_up()
  expect corner_of(tab, "Cart") == ["56", "36"] and tab.is_disabled("Undo")
}

test "a touch that's interrupted moves nothing" {
  tab = open_still()
  tab.finger_down(piece("Cart"), 20.0, 20.0)
  tab.finger_move(css("#floor"), 300.0, 300.0)
  expect corner_of(tab, "Cart") != ["56", "36"]
  tab.cancel_touch()
  expect corner_of(tab, "Cart") == ["56", "36"] and tab.is_disabled("Undo")
}

test "a drag follows the pointer when the plan is zoomed in" {
  tab = open_still()
  tab.click("Zoom in")
  point_at_floor(tab, 150.0, 85.0)
  tab.pointer_down()
  point_at_floor(tab, 140.0, 75.0)
  tab.pointer_up()
  expect corner_of(tab, "Outfeed table") == ["124", "68"]
}

test "a thing that's removed while it's held stays removed, and nothing else moves" {
  tab = open_still()
  hold_cart(tab)
  tab.press("delete")
  tab.pointer_up()
  tab.click("Undo")
  point_at_floor(tab, 70.0, 46.0)
  expect corner_of(tab, "Cart") == ["56", "36"] and tab.is_disabled("Undo")
}

test "a thing that's shown rolled aside lands where it's dropped" {
  tab = open_still()
  tab.click("Roll aside")
  expect corner_of(tab, "Planer") == ["66", "0"]
  point_at_floor(tab, 69.0, 4.0)
  tab.pointer_down()
  point_at_floor(tab, 69.0, 34.0)
  tab.pointer_up()
  expect corner_of(tab, "Planer") == ["66", "30"]
}

test "whatever has been rolled, and whichever way, a drag starts from where a thing is drawn" {
  set_time_limit(120s)
  tab = open_still()
  for (machine, length, name) in [
    ("Table saw", "144", "Planer"),
    ("Miter saw", "96", "Dust collector"),
    ("Miter saw", "108", "Dust collector"),
    ("Table saw", "96", "Cart"),
  ] {
    tab.type("Board length", length)
    tab.click("Check {machine}")
    tab.click("Roll aside")
    from = corner_of(tab, name).map(it => it.to_float() else panic("it's drawn somewhere"))
    point_at_floor(tab, from[0] + 4.0, from[1] + 4.0)
    tab.pointer_down()
    point_at_floor(tab, 54.0, 124.0)
    tab.pointer_up()
    expect (name, corner_of(tab, name)) == (name, ["50", "120"])
    tab.click("Undo")
  }
}

fn open_phone() -> BrowserTab {
  tab = open_blank_tab()
  tab.resize(390, 800)
  tab.add_touch_screen()
  tab.set_reduced_motion(true)
  tab.visit("/")
  tab
}

fn floor_width(tab: BrowserTab) -> F64 { tab.bounding_box(css("#floor")).width }

test "a pinch with a finger on the saw zooms, and leaves the saw where it is" {
  tab = open_phone()
  fingers = [(on_sheet(tab, (115.0, 100.0)), -40.0), (on_sheet(tab, (185.0, 100.0)), 40.0)]
  (landing, lifting, was) = (each([0, 1], [1, 0]), each([0, 1], [1, 0]), floor_width(tab))
  for i in landing {
    tab.finger_down(sheet, fingers[i].0.0, fingers[i].0.1, finger: i + 1)
  }

  for i, ((x, y), spread) in fingers { tab.finger_move(sheet, x + spread, y, finger: i + 1) }

  for i in lifting { tab.finger_up(finger: i + 1) }

  expect floor_width(tab) > 1.5 * was
  expect corner_of(tab, "Table saw") == ["170", "78"] and tab.is_disabled("Undo")
  tab.reload()
  expect corner_of(tab, "Table saw") == ["170", "78"]
}

// On the bare floor, outside the walls, on the saw twice, on another machine and on a door.
const landings = [
  (115.0, 130.0), (60.0, -12.0), (174.0, 84.0), (196.0, 118.0), (130.0, 12.0), (60.0, 182.0),
]

// The first finger may already be dragging. It ends up half as far again from the second.
test "two fingers zoom by their spread and change nothing, wherever they land" {
  set_time_limit(120s)
  tab = open_phone()
  (first, was) = (each(0..landings.size), floor_width(tab))
  for second, landing in landings {
    if second == first { continue }
    ((x, y), (other_x, other_y)) = (on_sheet(tab, landings[first]), on_sheet(tab, landing))
    lead = if second % 2 == 0 { 0.0 } else { 12.0 }
    tab.finger_down(sheet, x + lead, y)
    if lead > 0.0 { tab.finger_move(sheet, x, y) }
    tab.finger_down(sheet, other_x, other_y, finger: 2)
    tab.finger_move(sheet, 1.5 * x - 0.5 * other_x, 1.5 * y - 0.5 * other_y)
    expect (second, (floor_width(tab) / was).to_fixed(2)) == (second, "1.50")

    // The finger that's left goes on moving.
    last = 1 + (first + second / 2) % 2
    tab.finger_up(finger: 3 - last)
    tab.finger_move(sheet, 200.0, 150.0, finger: last)
    tab.finger_up(finger: last)
    expect corner_of(tab, "Table saw") == ["170", "78"] and tab.is_disabled("Undo")
    expect tab.stored(:local, "workshop") is none
    tab.click("Show all")
  }

  (x, y) = on_sheet(tab, (70.0, 46.0))
  tab.finger_down(sheet, x, y)
  tab.finger_move(sheet, x + 20.0 * was / 264.0, y)
  tab.finger_up()
  expect corner_of(tab, "Cart") == ["76", "36"] and floor_width(tab) == was
}

test "one finger drags a thing on a plan that's zoomed in, and neither pans nor zooms it" {
  tab = open_phone()
  tab.click("Zoom in")
  (floor, (x, y)) = (tab.bounding_box(css("#floor")), on_sheet(tab, (150.0, 85.0)))
  step = 10.0 * floor.width / 264.0
  tab.finger_down(sheet, x, y)
  tab.finger_move(sheet, x - step, y - step)
  tab.finger_up()
  expect corner_of(tab, "Outfeed table") == ["124", "68"]
  for _ in 0..2 { tab.tap(piece("Outfeed table")) }

  wait(1s)
  expect tab.bounding_box(css("#floor")) == floor and tab.value("Name") == "Outfeed table"
}

test "a second finger calls a drag off, even if it lands off the plan" {
  tab = open_phone()
  (x, y) = on_sheet(tab, (70.0, 46.0))
  tab.finger_down(sheet, x, y)
  tab.finger_move(sheet, x + 40.0, y)
  tab.finger_down(css("h1"), 5.0, 5.0, finger: 2)
  expect corner_of(tab, "Cart") == ["56", "36"]
  tab.finger_move(sheet, x + 60.0, y)
  for finger in [1, 2] { tab.finger_up(finger: finger) }

  expect tab.is_disabled("Undo")
}
