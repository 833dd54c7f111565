import ./helpers { inches }

test "every kind of thing can be made" {
  for kind in Kind.all {
    item = Item(1, kind)
    expect not item.body().is_empty()
    expect item.head().is_empty() == not kind.is_machine()
  }
}

test "turning an item swaps its sides on the plan" {
  bench = Item { ..Item(1, :workbench), x: 10 * inch, y: 20 * inch }
  expect bench.body() == inches((10, 82), (20, 46), (0, 36))
  expect Item { ..bench, heading: :up }.body() == inches((10, 36), (20, 92), (0, 36))
}

test "a lumber rack hangs above the floor" {
  expect Item(1, :lumber_rack).body().z == span(48 * inch, 78 * inch)
}

test "a jointer's fence is on the far side from its operator, whichever way it feeds" {
  jointer = Item { ..Item(1, :jointer), length: 50 * inch }
  expect jointer.head() == inches((10, 40), (14, 17), (32, 37))
  expect Item { ..jointer, stands_left: false }.head() == inches((10, 40), (3, 6), (32, 37))
  expect Item { ..jointer, heading: :down }.head() == inches((3, 6), (10, 40), (32, 37))
  expect Item { ..jointer, heading: :left }.head() == inches((10, 40), (3, 6), (32, 37))
  expect Item { ..jointer, heading: :up }.head() == inches((14, 17), (10, 40), (32, 37))
}

test "a head stays within its table" (item: Item) {
  (head, body) = (item.head(), item.body())
  expect head.x.common(body.x) == head.x and head.y.common(body.y) == head.y
}
