import test_tabs { css, open_tab }

with test_tabs

test "the first visit shows the example garage, with each thing's height" {
  tab = open_tab("/")
  expect tab.texts(css(".label .name"))[..3] == ["Table saw", "Planer", "Miter saw"]
  expect tab.texts(css(".label .height"))[..3] == ["34 in", "37 in", "38 in"]
  expect tab.texts(css(".sign"))
    == ["Garage door · open", "Window · shut", "House door · no boards"]
}

test "every tab fits a small phone" {
  tab = open_tab("/")
  tab.resize(360, 740)
  for name in ["Check Table saw", "Edit", "Garage", "3D"] {
    tab.click(name)
    expect not tab.overflows_horizontally(css("html"))
  }
}

test "a saved plan that can't be read gives way to the example, with a warning" {
  tab = open_tab("/")
  tab.store(:local, "workshop", "\{")
  tab.reload()
  expect tab.has_text(css(".drawings .alert"), "couldn’t be read")
  expect tab.count(css(".report .now")) == 5
}

test "the page survives clicking and typing at random" {
  set_time_limit(120s)
  tab = open_tab("/")
  tab.set_reduced_motion(true)
  tab.run_random_steps(120)
}
