import ./catalog { Kind }
import ./example { example_shop }
import ./garage { Door, Wall }
import ./helpers { across_garage, garage_with, parked_planer, planer_garage, usual }
import ./length { foot, inch }
import ./samples { Sample }

const plank = Sample.plank.board

fn longest_in(shop: Shop) -> Int { longest_rolled_out(shop, shop.items[0], plank) }

// The planer's cutter is 15 inches from the right wall. The bandsaw's could be 11 from it, but the
// driveway is 20 ft long, so it does best with 21 ft on each side.
test "the example's machines take their longest boards at the garage door" {
  shop = example_shop()
  expect shop.machines().map(machine => longest_rolled_out(shop, machine, plank))
    == [0, 249 * inch, 0, 0, 252 * inch]
}

test "a planer in a shut garage takes half of its length, if it has wheels" {
  expect longest_in(planer_garage([])) == 8 * foot
  expect longest_in(garage_with(192, 96, [Item { ..parked_planer, has_wheels: false }])) == 0
}

test "no spot helps with a board that's too wide, or a machine that's bigger than the garage" {
  expect longest_rolled_out(planer_garage([]), parked_planer, Sample.sheet.board) == 0
  expect longest_in(garage_with(192, 96, [Item { ..parked_planer, length: 193 * inch }])) == 0
}

test "the space beyond a door only counts while it's open" {
  for (is_open, longest) in [(true, 126 * inch), (false, 8 * foot)] {
    var shop = planer_garage([])
    shop.put_door(Door {
      ..Door(2, :garage_door, :right),
      width: 8 * foot,
      beyond: 5 * foot,
      is_open,
    })

    expect longest_in(shop) == longest
  }
}

test "a bench that the board would pass over is in the machine's way, unless it has wheels" {
  bench = across_garage(2, :workbench, 90)
  expect longest_in(planer_garage([bench])) == 8 * foot
  expect longest_in(planer_garage([Item { ..bench, has_wheels: false }])) == 75 * inch
}

// The planer and its operator need 46 inches.
test "a spot counts though it has nothing to spare beside a low platform" {
  for (top, longest) in [(46, 8 * foot), (45, 58 * inch)] {
    platform = Item {
      ..usual(2, :workbench, 70, top),
      length: 52 * inch,
      width: (96 - top) * inch,
      height: 4 * inch,
    }

    expect longest_in(planer_garage([platform])) == longest
  }
}

test "a machine can't stand in a side door's walkway" {
  var shop = garage_with(192, 80, [parked_planer])
  for (id, wall) in [(2, Wall.top), (3, :bottom)] {
    shop.put_door(Door { ..Door(id, :side_door, wall), offset: 80 * inch, allows_boards: false })
  }

  expect longest_in(shop) == 65 * inch
}

const machine_kinds = Kind.all.filter(kind => kind.is_machine())

type Feet = Int where 0 <= it <= 12

data Clutter { kind: Kind, x: Feet, y: Feet, heading: Heading, has_wheels: Bool }

type Clutters = List<Clutter> where it.size <= 7

// The machine comes first, in a garage of 16 ft by 12 that has a side door and a window.
data Layout { kind: u8, x: Feet, y: Feet, heading: Heading, stands_left: Bool, clutter: Clutters }

fn Layout.shop(self) -> Shop {
  machine = Item {
    ..usual(1, machine_kinds[Int(@kind) % machine_kinds.size], @x * 12, @y * 12),
    heading: @heading,
    stands_left: @stands_left,
    has_wheels: true,
  }

  others = List.filled_by(@clutter.size, i => {
    it = @clutter[i]
    Item {
      ..usual(i + 2, it.kind, it.x * 12, it.y * 12),
      heading: it.heading,
      has_wheels: it.has_wheels,
    }
  })

  var shop = garage_with(192, 144, [machine] + others)
  shop.put_door(Door { ..Door(20, :side_door, :left), offset: 2 * foot })
  shop.put_door(Door { ..Door(21, :window, :top), offset: 9 * foot })
  shop
}

fn is_working(shop: Shop, spot: Item) -> Bool {
  shop.moved(spot, spot.x, spot.y) == spot
    and shop.collisions(spot).all(item => item.has_wheels)
    and not walkways(shop).any(walkway => spot.overlaps(walkway))
}

// The slow way is to try every heading at every foot of the floor.
fn working_spots_on_a_grid(shop: Shop) -> List<Item> {
  spots = Heading.all.flat_map(
    heading => List.filled_by(
      16 * 12,
      at => shop.moved(Item { ..shop.items[0], heading }, at % 16 * foot, at / 16 * foot),
    )
  )

  spots.filter(spot => is_working(shop, spot))
}

test "no working spot on a grid takes a longer board" (layout: Layout) {
  shop = layout.shop()
  longest = longest_in(shop)
  expect working_spots_on_a_grid(shop)
    .all(spot => Run(shop, spot, plank).longest_after_rolling() <= longest)
}
