import test_tabs { BrowserTab, css }
import ./helpers { open_still, piece }

with test_tabs

// Each form, with a field of it and something to type there.
table Form | opener: Text    | field: Str      | typed: Str {
  item     | piece("Cart")   | "Height"        | "31"
  name     | piece("Cart")   | "Name"          | "Wagon"
  door     | piece("Window") | "Sill height"   | "30"
  garage   | "Garage"        | "Standing room" | "30"
}

// Each way that a finger can replace the form.
type Touch = thing | drag | door | floor | model | row | other_tab

fn touch(tab: BrowserTab, how: Touch) {
  match how {
    :thing => tab.tap(piece("Workbench"))
    :drag => {
      tab.finger_down(piece("Workbench"), 20.0, 20.0)
      tab.finger_move(css("#floor"), 100.0, 300.0)
      tab.finger_up()
    }
    :door => tab.tap(piece("House door"))
    :floor => {
      tab.finger_down(css("#floor"), 120.0, 360.0)
      tab.finger_up()
    }
    :model => tab.tap(css("#model [data-kind=drill_press][data-paint=head] .top"))
    :row => tab.tap("Check Jointer")
    :other_tab => tab.tap("Results")
  }
}

fn expect_typing_is_kept(form: Form) {
  tab = open_still()
  for how in Touch.all {
    tab.click(form.opener)
    if how == :model { tab.click("3D") }
    tab.type(form.field, form.typed)
    touch(tab, how)
    if how == :model { tab.click("Plan") }

    tab.click(if form == :name { piece(form.typed) } else { form.opener })
    expect (how, tab.value(form.field)) == (how, form.typed)
    while tab.is_enabled("Undo") { tab.click("Undo") }
  }
}

test "what's been typed in a form is kept, whatever is touched next" {
  set_time_limit(120s)
  expect_typing_is_kept(each(Form.all))
}
