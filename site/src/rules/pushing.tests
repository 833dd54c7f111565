import ./garage { Door, DoorKind }
import ./helpers { garage_with, plank, saw_garage, usual }
import ./length { inch }
import ./parking { Parking }

// Where everything with wheels ends up, in inches. None of it may have been turned.
fn corners_after(shop: Shop) -> List<(F64, F64)> {
  parking = Parking(shop, shop.items[0], plank)
  expect parking.run.verdict() == :fits and not parking.moves.any(move => move.is_turn())
  parking.after.items
    .filter(item => item.has_wheels)
    .map(item => (F64(item.x) / F64(inch), F64(item.y) / F64(inch)))
}

fn chest_at(x: Int, y: Int) -> Item { usual(2, :tool_chest, x, y) }

const chest = chest_at(170, 66)

fn shelves(id: Int, x: Int, y: Int, length: Int) -> Item {
  Item { ..usual(id, :shelves, x, y), length: length * inch }
}

test "a blocker takes the shorter push, and goes down the plan in a tie" {
  for heading in [Heading.right, :left] {
    for (from, to) in [(66, 126.0), (63, 126.0), (62, 0.0)] {
      var shop = saw_garage([chest_at(170, from)])
      shop.put(Item { ..shop.items[0], heading })
      expect corners_after(shop) == [(170.0, to)]
    }
  }
}

test "by a machine that feeds down or up, it goes left, or right in a tie" {
  for heading in [Heading.down, :up] {
    saw = Item { ..usual(1, :table_saw, 50, 105), heading }
    expect corners_after(garage_with(144, 240, [saw, chest_at(57, 170)])) == [(0.0, 170.0)]
    expect corners_after(garage_with(144, 240, [saw, chest_at(58, 170)])) == [(116.0, 170.0)]
  }
}

test "each blocker goes to its own wall, and what the board passes over stays" {
  shop = saw_garage([chest, usual(3, :dust_collector, 40, 56), usual(4, :cart, 136, 60)])
  expect corners_after(shop) == [(170.0, 126.0), (40.0, 0.0), (136.0, 60.0)]
}

test "what's in the standing room is pushed to a wall too" {
  expect corners_after(saw_garage([usual(2, :cart, 70, 40)])) == [(70.0, 0.0)]
}

test "a garage door or a window counts as wall, open or shut, and a side door doesn't" {
  for (kind, to) in [(DoorKind.garage_door, 126.0), (:window, 126.0), (:side_door, 0.0)] {
    for is_open in [true, false] {
      var shop = saw_garage([chest])
      shop.put_door(Door {
        ..Door(3, kind, :bottom),
        offset: 120 * inch,
        width: 108 * inch,
        is_open,
      })

      expect corners_after(shop) == [(170.0, to)]
    }
  }
}

test "if something has the place by the nearer wall, a blocker takes the longer push" {
  expect corners_after(saw_garage([chest, shelves(3, 196, 126, 40)])) == [(170.0, 0.0)]
  expect corners_after(saw_garage([chest, shelves(3, 198, 126, 40)])) == [(170.0, 126.0)]
}

test "no push ends in the standing room, or within 2 in of the path" {
  by_wall = usual(1, :table_saw, 105, 10)
  expect corners_after(garage_with(240, 144, [by_wall, usual(2, :cart, 70, 5)])) == [(70.0, 124.0)]

  // The path begins 20.6 inches below this saw's top edge, and the dust collector takes 22.
  for (saw_y, to) in [(0, 122.0), (3, 122.0), (4, 0.0)] {
    saw = Item { ..usual(1, :table_saw, 105, saw_y), stands_left: false }
    shop = garage_with(240, 144, [saw, usual(2, :dust_collector, 170, 10)])
    expect corners_after(shop) == [(170.0, to)]
  }
}

test "a blocker goes under what hangs clear of it" {
  expect corners_after(saw_garage([chest, usual(3, :lumber_rack, 140, 130)])) == [(170.0, 126.0)]
}

test "of two blockers that want one place, the nearer to the cutter gets it" {
  saw = usual(1, :table_saw, 105, 70)
  shop = garage_with(240, 144, [saw, chest_at(170, 90), usual(3, :tool_chest, 160, 72)])
  expect corners_after(shop) == [(170.0, 0.0), (160.0, 126.0)]
}

test "if both pushes are ruled out, it goes to the nearest place along either of those walls" {
  top = shelves(3, 161, 0, 48)
  expect corners_after(saw_garage([chest, top, shelves(4, 150, 126, 48)])) == [(198.0, 126.0)]
  expect corners_after(saw_garage([chest, top, shelves(4, 100, 126, 140)])) == [(133.0, 0.0)]
}

test "an end wall comes after those, and the open floor comes last" {
  top = shelves(3, 4, 0, 236)
  expect corners_after(saw_garage([chest, top, shelves(4, 28, 126, 212)])) == [(0.0, 126.0)]

  lined = [chest, top, shelves(4, 4, 126, 236)]
  ends = [
    Item { ..shelves(5, 0, 18, 108), heading: :down },
    Item { ..shelves(6, 222, 18, 108), heading: :down },
  ]
  expect corners_after(saw_garage(lined)).map(((x, y)) => (x, y.round())) == [(212.0, 75.0)]
  expect corners_after(saw_garage(lined[..] + ends)).map(((x, y)) => (x, y.round()))
    == [(170.0, 75.0)]
}

// These are in feet, from the top left corner of a garage that's 16 by 10.
type Across = Int where 0 <= it <= 15
type Down = Int where 0 <= it <= 9
type Feet = Int where 1 <= it <= 16

data Obstacle { x: Across, y: Down, length: Feet, heading: Heading }

type Obstacles = List<Obstacle> where it.size <= 10

// The README's order of places, with the best one lowest.
fn slow_order(spot: Item, from: Item, feed: Heading) -> (Int, Int) {
  body = spot.body()
  at_long_wall = body.y.low == 0 or body.y.high == 120 * inch
  at_short_wall = body.x.low == 0 or body.x.high == 192 * inch
  choices = match feed {
    :right | :left => [at_long_wall and spot.x == from.x, at_long_wall, at_short_wall]
    :down | :up => [at_short_wall and spot.y == from.y, at_short_wall, at_long_wall]
  }

  (choices.find(true) else 3, (spot.x - from.x).pow(2) + (spot.y - from.y).pow(2))
}

// Every edge is on a 6 in grid, so the best place is too.
test "the place is the best of all those on a grid" (
  x: Across,
  y: Down,
  feed: Heading,
  obstacles: Obstacles,
) {
  var shop = garage_with(192, 120, [Item { ..chest_at(x * 12, y * 12), length: 30 * inch }])
  for i, it in obstacles {
    shop.put(Item { ..shelves(i + 3, it.x * 12, it.y * 12, it.length * 12), heading: it.heading })
  }

  blocker = shop.items[0]
  var free = List<Item>()
  for across in 0..=192 by 6 {
    for down in 0..=120 by 6 {
      spot = Item { ..blocker, x: across * inch, y: down * inch }
      if is_free(shop, spot, []) { free.push(spot) }
    }
  }

  expect pushed_aside(shop, blocker, feed, []).map(spot => slow_order(spot, blocker, feed))
    == free.map(spot => slow_order(spot, blocker, feed)).min()
}
