import ./helpers { long_garage, saw, six_inch_board, thing }
import ./run { Run }

test "a typed length is changed only to match another that's shown the same, and the lowest" {
  expect meant_as_height(:metric, 864 * millimeter, [36 * inch, 864 * millimeter, 34 * inch])
    == 34 * inch
  expect meant_as_height(:metric, 863 * millimeter, [34 * inch]) == 863 * millimeter
  expect meant_as_height(:imperial, 864 * millimeter, [34 * inch]) == 864 * millimeter
}

test "a figure that's already shown is only read again for a match, or for a retyped position" {
  bench = thing(2, "Bench", 0, 0, 34)
  for (measure, at_enter, when_retyped) in [
    (Measure.extent(), false, false),
    (Measure.position(bench.length, 360 * inch), false, true),
    (Measure.height(:top(bench), long_garage([bench])), false, false),
    (Measure.height(:top(bench), long_garage([bench, saw])), true, true),
  ] {
    expect measure.is_read_again(bench.height, :metric, false) == at_enter
    expect measure.is_read_again(bench.height, :metric, true) == when_retyped
  }
}

fn is_too_wide_for(widest_board: Int, width: Int) -> Bool {
  machine = Item { ..saw, widest_board }
  Run(long_garage([machine]), machine, Board { ..six_inch_board, width }).is_too_wide()
}

test "a typed width matches one in inches that comes later, unless it's shown as more or less" {
  for count in 14..1000 {
    exact = count * sixteenth
    for excess in [-millimeter, 0, millimeter] {
      typed = Units.metric.as_shown(exact) + excess
      (limit, width) = (meant_as_limit(:metric, typed, []), meant_as_width(:metric, typed, []))
      expect is_too_wide_for(limit, exact) == (excess < 0)
      expect is_too_wide_for(exact, width) == (excess > 0)
    }
  }
}

// Each is a hair or a millimeter from 34 in.
type Offset = Int where -100 <= it <= 100
type Offsets = List<(Offset, Bool)> where 1 <= it.size <= 6

test "leveling leaves one height for a figure, and changes no figure in either unit" (
  offsets: Offsets,
  sill: Offset,
) {
  var shop = long_garage([])
  shop.put_door(Door { ..Door(9, :window, :top), sill: 34 * inch + sill })
  for id, (offset, is_hung) in offsets {
    (item, height) = (thing(id, "Thing", 0, 0, 10), 34 * inch + offset)
    shop.put(if is_hung { Item { ..item, off_floor: height } } else { Item { ..item, height } })
  }

  typed = 34 * inch + offsets[0].0
  (before, after) = (shop.heights(), leveled_to(shop, typed).heights())
  for i, was in before {
    is_alike = Units.all.all(units => units.number(was) == units.number(typed))
    expect after[i] == if is_alike { typed } else { was }
  }
}

test "a height that nothing has moves nothing" {
  shop = long_garage([thing(1, "Bench", 0, 0, 34)])
  expect leveled_to(shop, 34 * inch + 10) == shop
}
