import ./helpers { inches }

test "every kind of thing can be made" {
  for kind in Kind.all {
    item = Item(1, kind)
    expect not item.body().is_empty()
    expect item.head().is_empty() == not kind.is_machine()
  }
}

test "turning an item swaps its sides on the plan" {
  bench = Item { ..Item(1, :workbench), x: 10 * inch, y: 20 * inch }
  expect bench.body() == inches((10, 82), (20, 46), (0, 36))
  expect Item { ..bench, heading: :up }.body() == inches((10, 36), (20, 92), (0, 36))
}

test "a lumber rack hangs above the floor" {
  expect Item(1, :lumber_rack).body().z == span(48 * inch, 78 * inch)
}

test "a jointer's fence is on the far side from its operator, whichever way it feeds" {
  jointer = Item { ..Item(1, :jointer), length: 50 * inch }
  expect jointer.head() == inches((10, 40), (14, 17), (32, 37))
  expect Item { ..jointer, stands_left: false }.head() == inches((10, 40), (3, 6), (32, 37))
  expect Item { ..jointer, heading: :down }.head() == inches((3, 6), (10, 40), (32, 37))
  expect Item { ..jointer, heading: :left }.head() == inches((10, 40), (3, 6), (32, 37))
  expect Item { ..jointer, heading: :up }.head() == inches((14, 17), (10, 40), (32, 37))
}

test "a machine that's raised off the floor carries its head with it" {
  jointer = Item { ..Item(1, :jointer), length: 50 * inch, off_floor: 4 * inch }
  expect jointer.body() == inches((0, 50), (0, 20), (4, 36))
  expect jointer.head() == inches((10, 40), (14, 17), (36, 41))
}

// The claims take these shares from the catalog, so they can't notice a wrong one.
test "each kind of machine has its fence or head where it was measured" {
  for (kind, along, across) in [
    (Kind.table_saw, (0, 100), (80, 88)),
    (:planer, (30, 70), (0, 100)),
    (:jointer, (20, 80), (70, 85)),
    (:bandsaw, (35, 65), (0, 72)),
    (:miter_saw, (35, 65), (25, 100)),
    (:router_table, (0, 100), (68, 82)),
    (:drum_sander, (30, 70), (0, 100)),
  ] {
    machine = Item { ..Item(1, kind), length: 100 * inch, width: 100 * inch }
    expect Block { ..machine.head(), z: span(0, inch) } == inches(along, across, (0, 1))
  }
}

test "a head stays within its table" (item: Item) {
  (head, body) = (item.head(), item.body())
  expect head.x.common(body.x) == head.x and head.y.common(body.y) == head.y
}
