import test_tabs { css }
import ./helpers { open_still, sheet }

with test_tabs

// Seen square on, a point is drawn at its own x, and at y sin 36° − z cos 36°.
test "the model draws the board where it stopped, at the saw's height" {
  tab = open_still()
  tab.click("3D")
  tab.type("Turn the model", "0")
  expect tab.attribute(css("#model [data-paint=wood] .top"), "points")
    == "96.00,29.22 192.00,29.22 192.00,33.48 96.00,33.48"
  expect tab.count(css("#model [data-kind=planer][data-blocking=rolls]")) > 0
  expect tab.count(css("#model [data-blocking]:not([data-kind=planer])")) == 0
}

test "a drag turns the model, and a click picks what's under it" {
  tab = open_still()
  tab.click("3D")
  tab.point_at(sheet, 500.0, 300.0)
  tab.pointer_down()
  tab.point_at(sheet, 400.0, 300.0)
  tab.pointer_up()
  expect tab.value("Turn the model") == "74" and not tab.is_visible("Name")

  tab.click(css("#model [data-kind=drill_press][data-paint=head] .top"))
  expect tab.value("Name") == "Drill press"
}
