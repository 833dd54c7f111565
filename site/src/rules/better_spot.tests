import ./example { example_shop }
import ./garage { Door }
import ./geometry { carve }
import ./helpers {
  Clutters, garage_with, items_of, long_garage, machine_kind, moving_cost, plank, saw,
  six_inch_board, thing, usual,
}
import ./item { smallest_extent }
import ./length { centimeter, foot, inch }

test "a saw steps sideways to miss a post" {
  shop = long_garage([saw, thing(2, "Post", 230, 79, 90)])
  expect with_better_spot(shop, saw.id, six_inch_board, :imperial)?.item(1)
    == Item { ..saw, y: 58 * inch }
}

test "a saw that feeds across a narrow garage is turned to feed along it" {
  across = Item { ..saw, heading: :down }
  moved = with_better_spot(long_garage([across]), across.id, six_inch_board, :imperial)?.item(1)
  expect moved?.heading.runs_left_right == true
}

test "there's no spot for a board that's over half as long as a shut garage" {
  expect with_better_spot(
    long_garage([saw]),
    saw.id,
    Board { ..six_inch_board, length: 181 * inch },
    :imperial,
  ) is none
}

test "each machine in the example can take the sample, with only itself moved" {
  shop = example_shop()
  for machine in shop.machines() {
    better =
      with_better_spot(shop, machine.id, plank, :metric) else panic("{machine.name} has no spot")
    expect better.items.all(item => better.collisions(item).is_empty())
    expect better.items.all(item => item.id == machine.id or shop.items.has(item))
  }
}

test "a saw doesn't step onto a stool" {
  shop = long_garage([saw, thing(2, "Post", 230, 79, 90), thing(3, "Stool", 175, 48, 20)])
  better = with_better_spot(shop, saw.id, six_inch_board, :imperial) else panic("there's a spot")
  expect better.items.all(item => better.collisions(item).is_empty())
}

test "there's no spot for a machine that isn't in the plan" {
  expect with_better_spot(
    long_garage([thing(2, "Post", 230, 79, 90)]),
    saw.id,
    six_inch_board,
    :imperial,
  ) is none
}

test "a spot is found for an 8 ft board in a garage that's 16 ft 2 in long" {
  shop = garage_with(194, 144, [Item { ..saw, x: 40 * inch }])
  expect with_better_spot(shop, saw.id, six_inch_board, :imperial)?.item(1)
    == Item { ..saw, x: 81 * inch }
}

type Wanted = Int where 6 * foot <= it <= 12 * foot
type Depth = Int where smallest_extent <= it <= 3 * foot
type Spare = Int where 0 <= it <= inch

// There's a cabinet right across each end of the garage, which is too narrow to feed across.
test "a spot is found however little of a lane's length there is to spare" (
  length: Wanted,
  cabinets: (Depth, Depth),
  spare: Spare,
  heading: Heading,
  units: Units,
) {
  (long, short) = (cabinets.0 + 2 * length + spare + cabinets.1, 8 * foot)
  var shop = if heading.runs_left_right { Shop(long, short) } else { Shop(short, long) }
  shop.put(Item { ..saw, x: 0, y: 0, heading })
  for (id, depth, at) in [(2, cabinets.0, 0), (3, cabinets.1, long)] {
    shop.put(
      shop.moved(Item { ..Item(id, :shelves), heading, length: depth, width: short }, at, at)
    )
  }

  expect with_better_spot(shop, saw.id, Board { ..six_inch_board, length }, units) is not none
}

type Place = Int where 4 * foot <= it <= 7 * foot

// Posts fill all of the floor that the machine, its board and its operator don't need at one spot.
test "a spot is found though there's nothing to spare on any side" (
  kind: u8,
  place: (Place, Place),
  heading: Heading,
  stands_left: Bool,
  units: Units,
) {
  machine = Item(1, machine_kind(kind))
  spot = Item { ..machine, x: place.0, y: place.1, heading, stands_left }
  board = Board { ..six_inch_board, length: 3 * foot }
  var shop = Shop(16 * foot, 16 * foot)
  lane = Lane(spot, board, shop.standing_room)
  needed = [spot.body(), lane.path(board.length), lane.standing_room]
  floor = shop.garage.inside()
  for i, block in carve([floor], needed.map(it => Block { ..it, z: floor.z })) {
    (length, width) = (block.x.size(), block.y.size())
    if min(length, width) < smallest_extent { continue }
    shop.put(Item { ..Item(i + 2, :post), x: block.x.low, y: block.y.low, length, width })
  }

  shop.put(machine)
  expect with_better_spot(shop, machine.id, board, units) is not none
}

test "a spot is on a line of the grid, if there's room for that" {
  for (post_y, units, y) in [
    (79 * inch - 1, Units.imperial, 57 * inch),
    (79 * inch, :metric, 146 * centimeter),
  ] {
    shop = long_garage([saw, Item { ..thing(2, "Post", 230, 0, 90), y: post_y }])
    expect with_better_spot(shop, saw.id, six_inch_board, units)?.item(1) == Item { ..saw, y }
  }
}

// The slow way is to try every pose on a grid, and to give each the full check.
test "no spot on a grid is much nearer than the one that's found" (
  kind: u8,
  has_wheels: Bool,
  clutter: Clutters,
) {
  machine = Item { ..usual(1, machine_kind(kind), 24, 24), has_wheels }
  var shop = garage_with(192, 168, [machine] + items_of(clutter))
  shop.put_door(Door { ..Door(20, :side_door, :left), offset: 2 * foot })
  board = Board { ..six_inch_board, length: 5 * foot }
  found = with_better_spot(shop, machine.id, board, :imperial)?.item(machine.id)
  for heading in Heading.all {
    for at in 0..2 * 7 * 6 {
      pose = Item { ..machine, heading, stands_left: at % 2 == 0 }
      spot = shop.moved(pose, at / 2 % 7 * 2 * foot, at / 14 * 2 * foot)
      var moved = copy shop
      moved.put(spot)
      if is_free(shop, spot, walkways(shop)) and is_improvement(shop, moved, machine.id, board) {
        expect found is some(best)
          and moving_cost(machine, best) <= moving_cost(machine, spot) + 2 * inch
      }
    }
  }
}
