import ./garage { Wall }
import ./helpers { garage_with }
import ./length { foot }

const bench = Item { ..Item(1, :workbench), x: 100 * inch, y: 50 * inch }

test "putting an item again replaces it" {
  shop = garage_with(240, 144, [bench, Item(2, :cart), Item { ..bench, name: "Old bench" }])
  expect shop.items.map(item => item.name) == ["Old bench", "Cart"]
  expect shop.free_id() == 3
}

test "an item stops at the walls" {
  moved = garage_with(240, 144, []).moved(bench, 999 * inch, -5 * inch)
  expect (moved.x, moved.y) == (168 * inch, 0)
}

test "an item turns about its middle, and four turns bring it back" {
  shop = garage_with(240, 144, [bench])
  once = shop.turned(bench)
  expect (once.heading, once.x, once.y) == (:down, 123 * inch, 27 * inch)
  expect shop.turned(shop.turned(shop.turned(once))) == bench
}

test "a smaller garage pushes its things and its doors inward" {
  var shop = garage_with(240, 144, [bench])
  shop.put_door(Door { ..Door(2, :side_door, :top), offset: 200 * inch })
  shop.resize(10 * foot, 12 * foot)
  expect shop.item(1)?.x == 48 * inch
  expect shop.door(2)?.offset == 88 * inch
}

test "a cart fits under a lumber rack, but not inside a bench" {
  cart = Item(2, :cart)
  expect garage_with(240, 144, [Item(1, :lumber_rack), cart]).collisions(cart).is_empty()
  expect garage_with(240, 144, [Item(1, :workbench), cart]).collisions(cart)
    == [Item(1, :workbench)]
}

test "a full shop takes no more" {
  shop = garage_with(240, 144, List.filled_by(most_items + 1, id => Item(id, :post)))
  expect shop.items.size == most_items
}

test "a plan reads back from JSON, unless it has been damaged" {
  shop = garage_with(240, 144, [bench, Item(2, :cart)])
  saved = json.encode(shop)
  expect json.try_decode<Shop>(saved) == shop
  expect json.try_decode<Shop>(saved.replace(`"id":2`, `"id":1`)) is none
  expect json.try_decode<Shop>(saved.replace("{100 * inch}", "{239 * inch}")) is none
}

test "a bandsaw's frame doesn't fit under a lumber rack, though its table would" {
  (bandsaw, rack) = (Item(1, :bandsaw), Item(2, :lumber_rack))
  shop = garage_with(240, 144, [bandsaw, rack])
  expect shop.collisions(bandsaw) == [rack] and shop.collisions(rack) == [bandsaw]
}

test "a plan that the first release saved reads and is written as it was" {
  saved = `{"garage":{"width":1000000,"depth":600000,"doors":[{"id":3,"kind":"window","name":"Window","wall":"left","offset":0,"width":73152,"sill":73152,"height":73152,"beyond":146304,"is_open":true,"allows_boards":true}]},"items":[{"id":1,"kind":"cart","name":"Cart","x":5,"y":7,"heading":"right","length":65024,"width":40640,"height":60960,"off_floor":0,"has_wheels":true,"head_height":0,"widest_board":24384,"stands_left":true}],"standing_room":50000}`
  var shop = Shop(1_000_000, 600_000)
  shop.put(Item { ..Item(1, :cart), x: 5, y: 7 })
  shop.put_door(Door(3, :window, :left))
  shop.standing_room = 50_000
  expect json.try_decode<Shop>(saved) == shop
  expect json.encode(shop) == saved
}

test "every heading and every wall is saved by its name" {
  for (heading, wall, heading_name, wall_name) in [
    (Heading.right, Wall.top, "right", "top"),
    (:down, :right, "down", "right"),
    (:left, :bottom, "left", "bottom"),
    (:up, :left, "up", "left"),
  ] {
    var shop = garage_with(240, 144, [Item { ..bench, x: 240 * inch, y: 144 * inch, heading }])
    shop.put_door(Door(2, :window, wall))
    saved = json.encode(shop)
    expect saved.contains(`"heading":"` + heading_name) and saved.contains(`"wall":"` + wall_name)
    expect Shop.read(saved) == shop
  }
}

test "a saved plan that repeats a name is read with the repeats numbered" {
  var shop =
    garage_with(240, 144, List.filled_by(4, id => Item { ..Item(id, :cart), name: "<{id}>" }))
  shop.put_door(Door { ..Door(4, :window, :left), name: "<4>" })
  var saved = json.encode(shop)
  for id, name in ["Cart", "Cart", "Cart 2", "CART ", "cart"] {
    saved = saved.replace("<{id}>", name)
  }

  expect json.try_decode<Shop>(saved)?.names() == ["Cart", "Cart 3", "Cart 2", "CART  4", "cart 5"]
}

test "a saved thing or door whose name can't be seen is named after its kind" {
  var shop = garage_with(240, 144, [Item { ..Item(1, :cart), name: "\t" }, Item(2, :cart)])
  shop.put_door(Door { ..Door(3, :window, :left), name: "Pane" })
  expect Shop.read(json.encode(shop))?.names() == ["Cart 2", "Cart", "Pane"]

  shop.remove(1)
  shop.put_door(Door { ..Door(3, :window, :left), name: "\u{200b}" })
  expect Shop.read(json.encode(shop))?.names() == ["Cart", "Window"]
}

test "a thing or a door that's put in with another's name is numbered" {
  var shop = garage_with(240, 144, [bench, Item(2, :cart), Item(3, :cart)])
  shop.put(Item { ..bench, name: "cart" })
  shop.put_door(Door { ..Door(4, :window, :left), name: "Cart" })
  expect shop.names() == ["cart 3", "Cart", "Cart 2", "Cart 4"]
}
