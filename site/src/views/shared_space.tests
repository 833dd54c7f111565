import test_tabs { css }
import ./helpers { open_still, rect_of }

with test_tabs

// The saw's and the planer's lanes overlap by 7.05 inches, from x = 96 to 162. The bandsaw's lane
// is 7.25 wide, and crosses the miter saw's 24 inches of standing room.
test "the list gives each pair's shared space, and pointing at one finds it on the plan" {
  tab = open_still()
  expect tab.texts(css(".shared-space .pair")) == ["Table saw and Planer", "Miter saw and Bandsaw"]
  expect tab.texts(css(".shared-space li b")) == ["3.2 sq ft", "1.2 sq ft"]

  tab.hover(css(".shared-space .pair", text: "Miter saw and Bandsaw"))
  patch = rect_of(tab, ".patches.pointed rect")
  expect (patch[0], patch[2], patch[3]) == ("118", "24", "7.25")
}

// Each machine has 4 sq ft of standing room. Outside the machines and what blocks them, the lanes
// are 155, 132, 122, 144 and 170 inches long.
test "a short board shares nothing, and a longer one is added up" {
  tab = open_still()
  expect tab.texts(css(".shared-space p")) == [
    "Running one at a time, the machines need 52.0 sq ft kept clear for this board. "
      + "Without sharing, they’d need 56.4 sq ft.",
  ]

  tab.type("Board length", "24")
  expect tab.count(css(".shared-space li, .patches")) == 0
  expect tab.has_text(css(".shared-space"), "No two machines share any space")
}

test "the keyboard can find each pair's shared space on the plan too" {
  tab = open_still()
  tab.focus("Find a spot where 8 ft fits")
  for left in ["96", "118"] {
    tab.press("tab")
    expect tab.count(css(".patches.pointed")) == 1
    expect rect_of(tab, ".patches.pointed rect")[0] == left
  }

  tab.focus("Results")
  expect tab.count(css(".patches.pointed")) == 0
}
