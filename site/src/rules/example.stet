// The garage that the page opens with. Each of its machines shows off a different rule.
import ./catalog { Kind }
import ./garage { Door }
import ./item { Heading, Item }
import ./length { foot, inch }
import ./shop { Shop }

pub fn example_shop() -> Shop {
  var shop = Shop(22 * foot, 15 * foot)
  for item in [
    at(1, :table_saw, 170, 78, :left),
    Item { ..at(2, :planer, 66, 91, :left), has_wheels: true },
    at(3, :miter_saw, 100, 0, :left),
    at(4, :jointer, 104, 158, :right),
    Item { ..at(5, :bandsaw, 190, 32, :left), has_wheels: true },
    at(6, :outfeed_table, 134, 78, :left),
    at(7, :workbench, 0, 66, :down),
    at(8, :dust_collector, 12, 2, :right),
    at(9, :drill_press, 240, 2, :right),
    at(10, :water_heater, 2, 154, :right),
    at(11, :lumber_rack, 164, 166, :right),
    at(12, :cart, 56, 36, :right),
  ] {
    shop.put(item)
  }

  shop.put_door(Door { ..Door(13, :garage_door, :right), offset: 36 * inch })
  shop.put_door(Door { ..Door(14, :window, :left), offset: 84 * inch, is_open: false })
  shop.put_door(Door {
    ..Door(15, :side_door, :bottom),
    name: "House door",
    offset: 44 * inch,
    allows_boards: false,
  })

  shop
}

pub fn empty_shop() -> Shop {
  var shop = Shop(20 * foot, 12 * foot)
  shop.put_door(Door { ..Door(1, :garage_door, :right), offset: 18 * inch })
  shop
}

// An unchanged example or empty garage is always to be had, so it isn't worth keeping.
pub fn is_own(plan: Shop) -> Bool { plan != example_shop() and plan != empty_shop() }

fn at(id: Int, kind: Kind, x: Int, y: Int, heading: Heading) -> Item {
  Item { ..Item(id, kind), x: x * inch, y: y * inch, heading }
}

test "nothing in the example is in the same place as something else" {
  shop = example_shop()
  expect shop.items.all(item => shop.collisions(item).is_empty())
}
