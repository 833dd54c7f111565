import ./helpers { long_garage, thing }
import ./length { inch }

// Each is a hair or a millimeter from 34 in.
type Offset = Int where -100 <= it <= 100
type Offsets = List<(Offset, Bool)> where 1 <= it.size <= 6

test "leveling leaves one height for a figure, and changes no figure in either unit" (
  offsets: Offsets,
  sill: Offset,
) {
  var shop = long_garage([])
  shop.put_door(Door { ..Door(9, :window, :top), sill: 34 * inch + sill })
  for id, (offset, is_hung) in offsets {
    (item, height) = (thing(id, "Thing", 0, 0, 10), 34 * inch + offset)
    shop.put(if is_hung { Item { ..item, off_floor: height } } else { Item { ..item, height } })
  }

  typed = 34 * inch + offsets[0].0
  (before, after) = (shop.heights(), leveled_to(shop, typed).heights())
  for i, was in before {
    is_alike = Units.all.all(units => units.number(was) == units.number(typed))
    expect after[i] == if is_alike { typed } else { was }
  }
}

test "a height that nothing has moves nothing" {
  shop = long_garage([thing(1, "Bench", 0, 0, 34)])
  expect leveled_to(shop, 34 * inch + 10) == shop
}
