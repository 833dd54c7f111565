import json
import test_tabs { BrowserTab, css, wait }
import ../rules/helpers as plans { garage_with, parked_planer, planer_garage }
import ../views/helpers { badges, enter, open_still, open_with, point_at_floor, settle }

with test_tabs

fn rolled_out(tab: BrowserTab) -> List<Text> { tab.texts(css(".report .rolled-out")) }

test "an answer goes as soon as the plan changes, and the new one follows" {
  tab = open_with(planer_garage([]))
  settle(tab)
  expect rolled_out(tab) == ["8 ft rolled out"] and badges(tab) == ["Roll out"]
  tab.click("Garage")
  enter(tab, "Left to right", "190")
  expect rolled_out(tab) == [] and badges(tab) == ["Stopped"] and tab.is_visible("checking…")
  settle(tab)
  expect rolled_out(tab) == ["7 ft 11 in rolled out"] and badges(tab) == ["Stopped"]
}

test "the lengths stay while other lengths are tried, but not for another kind of board" {
  tab = open_with(planer_garage([]))
  settle(tab)
  for (length, badge) in [("97", "Stopped"), ("96", "Roll out")] {
    tab.type("Board length", length)
    expect rolled_out(tab) == ["8 ft rolled out"] and badges(tab) == [badge]
  }

  tab.type("Kind of board", "Plywood sheet")
  expect rolled_out(tab) == []
  settle(tab)
  expect rolled_out(tab) == [] and badges(tab) == ["Too wide"]
}

test "nothing is searched or shown during a drag, and a canceled one loses nothing" {
  tab = open_still()
  settle(tab)
  point_at_floor(tab, 150.0, 85.0)
  tab.pointer_down()
  point_at_floor(tab, 140.0, 75.0)
  wait(3s)
  expect rolled_out(tab) == [] and not badges(tab).has("Roll out")
  tab.press("escape")
  expect rolled_out(tab) == ["20 ft 9 in rolled out", "21 ft rolled out"]
}

test "a search that's overtaken by another tab's change is never shown" {
  tab = open_with(planer_garage([]))
  tab.store(:local, "workshop", json.encode(garage_with(180, 96, [parked_planer])))
  always(() => not rolled_out(tab).has("8 ft rolled out"), () => settle(tab))
  expect rolled_out(tab) == ["7 ft 6 in rolled out"]
}
