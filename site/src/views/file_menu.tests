import json
import test_tabs { css }
import ../rules/helpers as plans { long_garage, saw, thing }
import ./helpers { add, choose, corner_of, longest_boards, open_file, open_still, piece, verdict }

with test_tabs

fn plan_with_two_carts(second: Str = "Cart") -> Text {
  shop = long_garage([
    saw,
    thing(2, "Cart", 230, 70, 40, has_wheels: true),
    thing(3, "Twin", 260, 70, 40, has_wheels: true),
  ])
  json.encode(shop).replace("Twin", second)
}

test "an empty garage says what to do, and takes its first machine" {
  tab = open_still()
  choose(tab, "Start with an empty garage")
  expect tab.is_visible("There are no machines yet.") and tab.count(css(".no-machine")) == 1
  expect tab.value("Left to right") == "240"

  add(tab, "Table saw")
  expect longest_boards(tab) == ["10 ft"]
  tab.click("Undo")
  tab.click("Undo")
  expect longest_boards(tab).size == 5
}

test "a plan that's saved to a file opens as it was" {
  tab = open_still()
  tab.press_in(piece("Cart"), "right")
  choose(tab, "Save to a file")
  choose(tab, "Load the example")
  expect corner_of(tab, "Cart") == ["56", "36"]
  open_file(tab, "mine.json", tab.downloads()[0].body)
  expect corner_of(tab, "Cart") == ["57", "36"]
}

test "two things with one name in a file are told apart in the list to roll aside" {
  tab = open_still()
  open_file(tab, "twins.json", plan_with_two_carts())
  expect verdict(tab) == "The 8 ft board goes through once you roll aside Cart and Cart 2."
}

test "so are two in the plan that the browser had saved" {
  tab = open_still()
  tab.store(:local, "workshop", plan_with_two_carts())
  tab.reload()
  expect verdict(tab) == "The 8 ft board goes through once you roll aside Cart and Cart 2."
}

test "so is one whose name is all spaces, or is the other's with something unseen in it" {
  tab = open_still()
  for (name, listed) in [("  ", "Cart 2"), ("Cart\u{200b}", "Cart\u{200b} 2")] {
    tab.store(:local, "workshop", plan_with_two_carts(second: name))
    expect verdict(tab) == "The 8 ft board goes through once you roll aside Cart and {listed}."
  }
}

test "a file that isn't a plan changes nothing" {
  tab = open_still()
  open_file(tab, "notes.json", `{"garage": {"width": 1, "depth": 1}}`)
  expect tab.has_text(css(".toasts"), "notes.json isn’t a workshop plan")
    and tab.is_disabled("Undo")
}
