import test_tabs { css, open_tab }

with test_tabs

// The saw's blade is at x = 185, the planer's end at 96 and the workbench's edge at 26. The
// planer's cutter is 81 from the window. The miter saw is at 130, between 44 and 240. The jointer
// is at 128 with the water heater at 26, and the bandsaw is 201 from the left wall.
test "the report gives each machine's longest board, and what to roll aside" {
  tab = open_tab("/")
  expect tab.texts(css(".report .machine-name"))
    == ["Table saw", "Planer", "Miter saw", "Jointer", "Bandsaw"]
  expect tab.texts(css(".report .now"))
    == ["7 ft 5 in", "6 ft 9 in", "7 ft 2 in", "8 ft 6 in", "16 ft 9 in"]
  expect tab.texts(css(".report .rolled"))
    == ["13 ft 3 in", "no gain", "9 ft 2 in", "no gain", "no gain"]
  expect tab.texts(css(".report .to-move")) == ["Planer", "Dust collector"]
  expect tab.texts(css(".report .badge")) == ["Roll 1", "Stopped", "Roll 1", "Fits", "Fits"]
}

test "choosing a machine marks its lane on the plan" {
  tab = open_tab("/")
  expect tab.attribute(css(".lane.watched .path"), "x") == "89"
  expect tab.attribute(css(".lane.watched .path"), "width") == "192"

  // The planer's lane is cut short by the window.
  tab.click("Check Planer")
  expect tab.attribute(css(".lane.watched .path"), "x") == "0"
  expect tab.attribute(css(".lane.watched .path"), "width") == "162"
  expect tab.attribute(css(".lane.watched .standing-room"), "y") == "113"
}
