import ./helpers { inches, long_garage, saw, six_inch_board, thing }
import ./length { Units, millimeter }

test "a new thing goes in the middle of an empty garage" {
  cart = new_item(long_garage([]), :cart, six_inch_board)
  expect (cart.name, cart.x, cart.y) == ("Cart", 164 * inch, 62 * inch)
}

test "new things keep out of each other and of a saw's lane, and get their own names" {
  var shop = long_garage([saw])
  for _ in 0..6 { shop.put(new_item(shop, :tool_chest, six_inch_board)) }

  expect shop.items.all(item => shop.collisions(item).is_empty())
  expect Run(shop, saw, six_inch_board).verdict() == :fits
  expect shop.items[1..4].map(item => item.name) == ["Tool chest", "Tool chest 2", "Tool chest 3"]
}

test "the nearest free place is just past the nearer edge" {
  stool = thing(2, "Stool", 50, 50, 20)
  spot = nearest_free(long_garage([stool]), stool, [inches((0, 300), (40, 58), (0, 10))])
  expect spot == Item { ..stool, y: 58 * inch }
  expect nearest_free(long_garage([stool]), stool, [inches((0, 360), (5, 140), (0, 10))]) is none
}

test "a walkway is the 30 inches inside a side door, and no other door has one" {
  var shop = long_garage([])
  for id, kind in DoorKind.all {
    shop.put_door(Door { ..Door(id, kind, :bottom), offset: 40 * inch })
  }

  expect walkways(shop) == [inches((40, 72), (114, 144), (0, 80))]
}

test "a copy keeps out of a doorway" {
  stool = Item { ..thing(2, "Stool", 30, 0, 20), width: 20 * inch }
  var shop = long_garage([stool, thing(4, "Post", 42, 6, 90)])
  shop.put_door(Door(3, :side_door, :left))
  twin = duplicate(shop, stool, six_inch_board)
  expect (twin.name, twin.x, twin.y) == ("Stool 2", 30 * inch, 20 * inch)
}

// Plans that each have one height typed in them: a top, an underside or a sill.
fn plans_with_height(height: Int) -> List<Shop> {
  var with_window = long_garage([])
  with_window.put_door(Door { ..Door(1, :window, :top), sill: height })
  stool = thing(1, "Stool", 0, 0, 1)
  [
    long_garage([Item { ..stool, height }]),
    long_garage([Item { ..stool, off_floor: height }]),
    with_window,
  ]
}

test "whatever is added is level with a height that was typed as its figure, and with no other" {
  usual = Item(2, each(Kind.all))
  for standard in [usual.table_height(), usual.off_floor].filter(height => height > 0) {
    for excess in [-millimeter, 0, millimeter] {
      typed = Units.metric.as_shown(standard) + excess
      for shop in plans_with_height(typed) {
        added = new_item(shop, usual.kind, six_inch_board)
        expect [added.table_height(), added.off_floor].has(
          if excess == 0 { typed } else { standard }
        )
      }
    }
  }
}

test "so is a new window's sill" {
  for (typed, sill) in [(914 * millimeter, 914 * millimeter), (915 * millimeter, 36 * inch)] {
    for shop in plans_with_height(typed) { expect new_door(shop, :window).sill == sill }
  }
}
