import ./catalog { Kind }
import ./garage { Door }
import ./geometry { span }
import ./helpers {
  garage_with, long_garage, machine_kinds, parked_planer, planer_garage, saw, six_inch_board, thing,
  usual,
}
import ./item { Heading }
import ./length { foot }

fn after_parking(shop: Shop) -> Shop { Parking(shop, saw, six_inch_board).after }

test "a blocker is rolled to the nearer wall" {
  chest = thing(2, "Chest", 230, 74, 40, has_wheels: true)
  expect after_parking(long_garage([saw, chest])).item(2) == Item { ..chest, y: 132 * inch }
}

test "something that fits nowhere else leaves the garage" {
  van = Item {
    ..thing(2, "Van", 200, 0, 70, has_wheels: true),
    length: 13 * foot,
    width: 11 * foot,
  }

  expect after_parking(long_garage([saw, van])).items == [saw]
}

type Across = Int where 10 <= it <= 18
type Down = Int where 4 <= it <= 7

test "parking lets the board through, and moves only its blockers" (spots: List<(Across, Down)>) {
  shop = long_garage(
    [saw] + List.filled_by(spots.size, i => {
      thing(i + 2, "Cart", spots[i].0 * 12, spots[i].1 * 12, 30 + i % 2 * 10, has_wheels: true)
    })
  )
  parked = after_parking(shop)
  expect Run(parked, saw, six_inch_board).verdict() == :fits

  blockers = Run(shop, saw, six_inch_board).to_move(six_inch_board.length)
  for item in shop.items {
    now = parked.item(item.id) else panic("there was room for it")
    expect if blockers.has(item) { parked.collisions(now).is_empty() } else { now == item }
  }
}

// These are in feet, from the machine's infeed end and from its operator's side.
type Along = Int where -7 <= it <= 10
type Aside = Int where -2 <= it <= 3

data NearbyCart { along: Along, aside: Aside, is_tall: Bool }

type NearbyCarts = List<NearbyCart> where it.size <= 6

// Whatever the machine, one of the first two is in its lane and one of the rest is where to stand.
const in_the_way: List<NearbyCart> = [
  NearbyCart { along: 6, aside: 0, is_tall: true },
  NearbyCart { along: 6, aside: 1, is_tall: true },
  NearbyCart { along: -1, aside: 0, is_tall: false },
  NearbyCart { along: 1, aside: -1, is_tall: false },
]

// The machine is in the middle of a garage that has room for everything.
fn among_carts(kind: Kind, heading: Heading, stands_left: Bool, carts: [NearbyCart]) -> Shop {
  machine = Item { ..Item(1, kind), x: 14 * foot, y: 14 * foot, heading, stands_left }
  var shop = Shop(30 * foot, 30 * foot)
  shop.put(machine)
  for i, it in carts {
    at = machine.block(
      span(0, foot).shifted(it.along * foot),
      span(0, foot).shifted(it.aside * foot),
      span(0, 0),
    )
    cart = thing(i + 2, "Cart", 0, 0, if it.is_tall { 60 } else { 20 }, has_wheels: true)
    shop.put(shop.moved(cart, at.x.low, at.y.low))
  }

  shop
}

test "every machine's blockers find a place, whichever way it feeds" (carts: NearbyCarts) {
  for kind in machine_kinds {
    for heading in Heading.all {
      for stands_left in [true, false] {
        shop = among_carts(kind, heading, stands_left, in_the_way + carts)
        parking = Parking(shop, shop.items[0], six_inch_board)
        after = parking.after
        expect parking.moves.size >= 2 and after.items.size == shop.items.size
        expect Run(after, after.items[0], six_inch_board).verdict() == :fits
        for i, item in shop.items {
          if parking.moves.any(move => move.from == item) {
            expect after.collisions(after.items[i]).is_empty()
          } else {
            expect after.items[i] == item
          }
        }
      }
    }
  }
}

test "nothing is parked in the way of a side door" {
  chest = thing(2, "Chest", 340, 74, 40, has_wheels: true)
  near_door = Item { ..saw, x: 240 * inch }
  var shop = long_garage([near_door, chest])
  shop.put_door(Door { ..Door(3, :side_door, :right), offset: 112 * inch })
  expect Parking(shop, near_door, six_inch_board).after.item(2) == Item { ..chest, y: 0 }
}

test "nor in the way of one that's up some steps" {
  chest = thing(2, "Chest", 340, 74, 40, has_wheels: true)
  near_door = Item { ..saw, x: 240 * inch }
  var shop = long_garage([near_door, chest])
  shop.put_door(Door { ..Door(3, :side_door, :right), offset: 112 * inch, sill: 42 * inch })
  expect Parking(shop, near_door, six_inch_board).after.item(2) == Item { ..chest, y: 0 }
}

test "a thing is shown rolling in a straight line to its place" {
  chest = thing(2, "Chest", 230, 75, 40, has_wheels: true)
  parking = Parking(long_garage([saw, chest]), saw, six_inch_board)
  expect [0, 25, 100].map(percent => parking.part_way(percent).items[1].y / inch) == [75, 89, 132]
}

// Its table goes under both the board and the rack. Its head is 48 inches in from its top edge, and
// has to be between the path, which ends at 49 inches, and the rack, which begins at 60. So it
// can't reach the top or bottom wall, and goes to the right one.
test "a machine is parked where only its head has to be clear" {
  narrow_saw = Item { ..saw, x: 105 * inch, y: 28 * inch }
  low_saw = Item {
    ..usual(2, :table_saw, 150, 0),
    name: "Low saw",
    length: 5 * foot,
    width: 5 * foot,
    height: 30 * inch,
    head_height: 30 * inch,
    has_wheels: true,
  }

  rack = Item { ..usual(3, :lumber_rack, 5, 60), length: 230 * inch, width: 3 * foot }
  shop = garage_with(240, 96, [narrow_saw, low_saw, rack])
  expect Parking(shop, narrow_saw, six_inch_board).after.item(2)
    == Item { ..low_saw, x: 180 * inch, y: 3 * inch }
}

test "what's in a rolled-out machine's way may take the place that it left" {
  parked = Item { ..parked_planer, x: 81 * inch, y: 74 * inch }
  spot = Item { ..parked, y: 24 * inch }
  bin = thing(2, "Bin", 90, 34, 20, has_wheels: true)
  parking = Parking.rolled_out(garage_with(192, 96, [parked, bin]), parked, spot, six_inch_board)
  expect parking.after.items == [spot, Item { ..bin, y: 84 * inch }]
}

test "a machine is shown rolling out in a straight line" {
  spot = Item { ..parked_planer, x: 81 * inch, y: 24 * inch }
  parking = Parking.rolled_out(planer_garage([]), parked_planer, spot, six_inch_board)
  expect [0, 25, 100].map(percent => parking.part_way(percent).items[0].y / inch) == [0, 6, 24]
}
