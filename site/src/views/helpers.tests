import json
import test_tabs { BrowserTab, css, open_blank_tab, wait }
import ../rules/item { Name }
import ../rules/shop { Shop }

// The page on a laptop that asks for no animation, so that a board is at the end of its slide.
pub fn open_still() -> BrowserTab {
  tab = open_blank_tab()
  tab.resize(1440, 900)
  tab.set_reduced_motion(true)
  tab.visit("/")
  tab
}

// Waits for the answers about rolling machines out, which come from a worker.
pub fn settle(tab: BrowserTab) {
  wait(100ms)
  expect tab.count(css(".awaited")) == 0
}

// The left, top, width and height of a rectangle in a drawing, which are in inches.
pub fn rect_of(tab: BrowserTab, selector: Str) -> List<Text> {
  ["x", "y", "width", "height"].map(name => tab.attribute(css(selector), name) else "missing")
}

pub fn verdict(tab: BrowserTab) -> Text { tab.texts(css(".verdict")).join("") }

pub fn piece(name: Str) -> Text { css(".piece[aria-label='{name}']") }

// Where a thing's top left corner is on the plan, in inches.
pub fn corner_of(tab: BrowserTab, name: Str) -> List<Text> {
  rect_of(tab, ".piece[aria-label='{name}'] .body")[..2]
}

pub const sheet = css(".sheet")

// Where a spot of the floor is on the sheet, in pixels. The example's floor is 264 inches wide.
pub fn on_sheet(tab: BrowserTab, spot: (F64, F64), width: F64 = 264.0) -> (F64, F64) {
  (floor, frame) = (tab.bounding_box(css("#floor")), tab.bounding_box(sheet))
  scale = floor.width / width
  (floor.x - frame.x + spot.0 * scale, floor.y - frame.y + spot.1 * scale)
}

pub fn point_at_floor(tab: BrowserTab, x: F64, y: F64, width: F64 = 264.0) {
  (across, down) = on_sheet(tab, (x, y), width: width)
  tab.point_at(sheet, across, down)
}

pub fn enter(tab: BrowserTab, field: Str, text: Str) {
  tab.type(field, text)
  tab.press("enter")
}

// The report's figures for each machine, with everything where it stands.
pub fn longest_boards(tab: BrowserTab) -> List<Text> { tab.texts(css(".report .now")) }

// What the report says of the sample at each machine, such as "Fits".
pub fn badges(tab: BrowserTab) -> List<Text> { tab.texts(css(".report .badge")) }

// Adds something from the Add menu.
pub fn add(tab: BrowserTab, kind: Str) {
  tab.click("Add")
  tab.click("Add {kind}")
}

// Chooses something from the File menu.
pub fn choose(tab: BrowserTab, action: Str) {
  tab.click("File")
  tab.click(action)
}

pub fn open_file(tab: BrowserTab, name: Str, contents: [u8]) {
  tab.add_file(name, "application/json", contents)
  tab.click("File")
  tab.type("Open a plan…", name)
}

pub fn open_with(shop: Shop) -> BrowserTab {
  tab = open_still()
  tab.store(:local, "workshop", json.encode(shop))
  tab
}

// A desktop's and a phone's.
pub const screens = [(1440, 900), (390, 800)]

pub const odd_names: List<Name> = [
  "Post",
  "i",
  "WWWWWWWWWWWW",
  "Dust collector",
  "木工作業台",
  "Mm ".repeat(18),
]

pub fn have_no_overlap(tab: BrowserTab, selector: Str) -> Bool {
  boxes = tab.bounding_boxes(css(selector))
  every later in 0..boxes.size {
    every earlier in 0..later { not boxes[earlier].overlaps(boxes[later]) }
  }
}
