import test_tabs { css, open_tab }

with test_tabs

test "the first visit shows the example garage, with each thing's height" {
  tab = open_tab("/")
  expect tab.texts(css(".label .name"))[..3] == ["Table saw", "Planer", "Miter saw"]
  expect tab.texts(css(".label .height"))[..3] == ["34 in", "37 in", "38 in"]
  expect tab.texts(css(".sign"))
    == ["Garage door · open", "Window · shut", "House door · no boards"]
}

test "every tab fits a small phone" {
  tab = open_tab("/")
  tab.resize(360, 740)
  for name in ["Check Table saw", "Edit", "Garage", "3D"] {
    tab.click(name)
    expect not tab.overflows_horizontally(css("html"))
  }
}
