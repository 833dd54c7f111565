// Feeding the board. Rolling things out of its way is in rolling_aside.tests and rolling_out.tests.
import test_tabs { css, open_tab, wait }
import ./helpers { open_still, rect_of, verdict }

with test_tabs

test "the board starts at the blade, slides over the outfeed table and stops at the planer" {
  tab = open_tab("/")
  tab.set_frame_rate(10)
  for _ in 0..2 {
    expect rect_of(tab, "#plan .plank")[0] == "185"
    expect tab.count(css("#plan .bump")) == 0
    wait(3s)
    expect rect_of(tab, "#plan .plank")[0] == "96"
    expect tab.count(css("#plan .bump")) == 1
    tab.click("Feed again")
  }

  expect verdict(tab) == "The 8 ft board goes through once you roll aside Planer."
}

test "only what's in the board's way is outlined" {
  tab = open_still()
  expect rect_of(tab, ".blocker[data-blocking=rolls]") == ["66", "91", "30", "22"]
  expect tab.count(css(".blocker")) == 1
  tab.type("Board length", "160")
  expect rect_of(tab, ".blocker[data-blocking=fixed]") == ["0", "66", "26", "72"]
  expect verdict(tab)
    == "The 13 ft 4 in board won’t go through. Workbench is in the outfeed path, and has no wheels."
}

test "a board that fits ends up past the cutter" {
  tab = open_still()
  tab.click("Check Jointer")
  expect rect_of(tab, "#plan .plank") == ["128", "162.375", "96", "7.25"]
  expect tab.count(css(".blocker, .bump")) == 0
  expect verdict(tab) == "The 8 ft board goes through."
}

test "a board that can't be lined up stays at the start" {
  tab = open_still()
  tab.click("Check Jointer")
  tab.type("Board length", "108")
  expect rect_of(tab, "#plan .plank.stuck") == ["20", "162.375", "108", "7.25"]
  expect tab.attribute(css("#plan .bump"), "transform") == "translate(26 166)"
}
