import json
import test_tabs { css, open_tab, wait }
import ./rules/catalog { Kind }
import ./rules/item { Heading, Item }
import ./rules/length { foot, inch, meter }
import ./rules/shop { Shop, most_items }
import ./views/helpers { add, corner_of, enter, longest_boards, open_with, piece, settle, verdict }

with test_tabs

test "the first visit shows the example garage, with each thing's height" {
  tab = open_tab("/")
  expect tab.texts(css(".label .name"))[..3] == ["Table saw", "Planer", "Miter saw"]
  expect tab.texts(css(".label .height"))[..3] == ["34 in", "37 in", "38 in"]
  expect tab.texts(css(".sign"))
    == ["Garage door · open", "Window · shut", "House door · no boards"]
}

test "the README's example runs as it's shown" {
  tab = open_tab("/")
  expect tab.texts(css(".report tr:has([aria-current]) :is(.now, .rolled, .to-move)"))
    == ["7 ft 5 in", "13 ft 3 in", "Planer"]
  expect verdict(tab) == "The 8 ft board goes through once you roll aside Planer."
  tab.click("Roll aside")
  expect verdict(tab) == "With Planer rolled aside, the 8 ft board goes through."
  tab.click("Roll back")
  tab.click(piece("Outfeed table"))
  enter(tab, "Height", "35")
  expect longest_boards(tab)[0] == "1 ft 3 in"
  tab.click("Undo")
  expect longest_boards(tab)[0] == "7 ft 5 in"
}

test "every tab fits a small phone" {
  tab = open_tab("/")
  tab.resize(360, 740)
  for name in ["Check Table saw", "Edit", "Garage", "3D"] {
    tab.click(name)
    expect not tab.overflows_horizontally(css("html"))
  }
}

test "a saved plan that can't be read gives way to the example, with a warning" {
  tab = open_tab("/")
  tab.store(:local, "workshop", "\{")
  tab.reload()
  expect tab.has_text(css(".drawings .alert"), "couldn’t be read")
  expect tab.count(css(".report .now")) == 5
}

test "the page survives clicking and typing at random" {
  set_time_limit(120s)
  tab = open_tab("/")
  tab.set_reduced_motion(true)
  tab.run_random_steps(120)
}

// Twenty machines and forty other things, in the largest garage.
fn crowded_shop() -> Shop {
  var shop = Shop(15 * meter, 15 * meter)
  for id in 0..most_items {
    kind = if id % 3 == 0 { Kind.all[id % 7] } else { Kind.all[7 + id % 10] }
    item = Item {
      ..Item(id, kind),
      name: "Thing {id}",
      heading: Heading.all[id % 4],
      has_wheels: id % 5 != 0,
    }

    shop.put(shop.moved(item, id % 8 * 6 * foot, id / 8 * 6 * foot))
  }

  shop
}

// Thing 3 is a bandsaw with wheels, which is parked too near the top wall to feed up the plan.
test "a machine can be rolled out in the fullest plan" {
  set_time_limit(120s)
  tab = open_with(crowded_shop())
  tab.click("Check Thing 3")
  settle(tab)
  tab.click(css("button.roll", text: "Roll out"))
  expect verdict(tab).starts_with("With Thing 3 rolled out")
  expect tab.count(css(".blocker, .bump")) == 0 and tab.is_disabled("Undo")
}

// The carts are in two heaps along the saw's lane, which takes a 24 ft board.
fn blocked_shop() -> Shop {
  var shop = Shop(15 * meter, 15 * meter)
  shop.put(Item { ..Item(0, :table_saw), x: 280 * inch, y: 280 * inch })
  for id in 1..most_items {
    x = if id % 2 == 0 { id * 4 } else { 320 + id * 4 }
    cart = Item { ..Item(id, :cart), name: "Thing {id}", height: 40 * inch }
    shop.put(shop.moved(cart, x * inch, (280 + id % 20) * inch))
  }

  shop
}

test "59 blockers are all found a place by a wall" {
  set_time_limit(120s)
  tab = open_with(blocked_shop())
  tab.type("Board length", "288")
  tab.click("Roll aside")
  expect verdict(tab).ends_with("rolled aside, the 24 ft board goes through.")
  expect tab.count(css(".track")) == 59 and tab.count(css(".blocker, .bump, .collision")) == 0
  for id in 1..most_items {
    [x, y] = corner_of(tab, "Thing {id}") else panic("a corner has two figures")
    expect x == "0" or y == "0" or x.starts_with("558.55") or y.starts_with("570.55")
  }
}

test "the fullest plan can be fed, searched and seen in 3D, and takes no more" {
  set_time_limit(120s)
  tab = open_tab("/")
  tab.set_frame_rate(10)
  tab.store(:local, "workshop", json.encode(crowded_shop()))
  expect tab.count(css(".piece")) == 60
  tab.type("Board length", "288")
  tab.click("Find a spot where 24 ft fits")
  tab.click("3D")
  wait(3s)
  add(tab, "Cart")
  expect tab.has_text(css(".toasts"), "A plan holds up to 60 things.")
}
