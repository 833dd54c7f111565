import json
import test_tabs { css, open_tab }
import ../rules/helpers as plans {
  across_garage, garage_with, parked_planer, planer_garage, planer_garage_with_door,
  planer_garage_with_side_doors, platform,
}
import ../rules/item { Item }
import ../rules/length { inch }
import ./helpers { badges, longest_boards, open_with, settle }

with test_tabs

// The saw's blade is at x = 185, the planer's end at 96 and the workbench's edge at 26. The
// planer's cutter is 81 from the window. The miter saw is at 130, between 44 and 240. The jointer
// is at 128 with the water heater at 26, and the bandsaw is 201 from the left wall.
test "the report gives each machine's longest board, and what to roll aside" {
  tab = open_tab("/")
  settle(tab)
  expect tab.texts(css(".report .machine-name"))
    == ["Table saw", "Planer", "Miter saw", "Jointer", "Bandsaw"]
  expect longest_boards(tab) == ["7 ft 5 in", "6 ft 9 in", "7 ft 2 in", "8 ft 6 in", "16 ft 9 in"]
  expect tab.texts(css(".report .rolled"))
    == ["13 ft 3 in", "no gain", "9 ft 2 in", "no gain", "no gain"]
  expect tab.texts(css(".report .to-move")) == ["Planer", "Dust collector"]
  expect badges(tab) == ["Roll 1", "Roll out", "Roll 1", "Fits", "Fits"]
}

test "the machines with wheels add their longest boards rolled out" {
  tab = open_tab("/")
  settle(tab)
  expect tab.texts(css("tr:has([aria-label='Check Planer']) .rolled-out"))
    == ["20 ft 9 in rolled out"]
  expect tab.texts(css(".report .rolled-out")) == ["20 ft 9 in rolled out", "21 ft rolled out"]
  tab.click("Metric")
  expect tab.texts(css(".report .rolled-out")) == ["6.32 m rolled out", "6.40 m rolled out"]
}

test "the rolled-out length and the badge follow doors, walkways and what's fixed" {
  tab = open_tab("/")
  for (shop, length, badge) in [
    (planer_garage([]), "8 ft", "Roll out"),
    (planer_garage_with_door(true), "10 ft 6 in", "Roll out"),
    (planer_garage_with_door(false), "8 ft", "Roll out"),
    (
      planer_garage([Item { ..across_garage(2, :workbench, 90), has_wheels: false }]),
      "6 ft 3 in",
      "Stopped",
    ),
    (planer_garage([platform(46)]), "8 ft", "Roll out"),
    (planer_garage([platform(45)]), "4 ft 10 in", "Stopped"),
    (planer_garage_with_side_doors(), "5 ft 5 in", "Stopped"),
  ] {
    tab.store(:local, "workshop", json.encode(shop))
    settle(tab)
    expect tab.texts(css(".report :is(.now, .rolled-out, .badge)"))
      == ["none", "{length} rolled out", badge]
  }
}

// The best that this garage allows is 8 ft and half an inch.
test "a row adds nothing without wheels, or for a gain that rounds away" {
  for (machine, badge) in [
    (Item { ..parked_planer, has_wheels: false }, "Stopped"),
    (Item { ..parked_planer, x: 81 * inch, y: 24 * inch }, "Fits"),
  ] {
    tab = open_with(garage_with(193, 96, [machine]))
    settle(tab)
    expect tab.count(css(".rolled-out")) == 0 and badges(tab) == [badge]
  }
}

test "choosing a machine marks its lane on the plan" {
  tab = open_tab("/")
  expect tab.attribute(css(".lane.watched .path"), "x") == "89"
  expect tab.attribute(css(".lane.watched .path"), "width") == "192"

  // The planer's lane is cut short by the window.
  tab.click("Check Planer")
  expect tab.attribute(css(".lane.watched .path"), "x") == "0"
  expect tab.attribute(css(".lane.watched .path"), "width") == "162"
  expect tab.attribute(css(".lane.watched .standing-room"), "y") == "113"
}
