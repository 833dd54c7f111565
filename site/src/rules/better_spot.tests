import ./catalog { Kind }
import ./example { example_shop }
import ./geometry { carve }
import ./helpers { plank, saw, shop_with, thing }
import ./item { smallest_extent }
import ./length { inch }
import ./samples { Sample }

test "a saw steps sideways to miss a post" {
  shop = shop_with([saw, thing(2, "Post", 230, 79, 90)])
  expect with_better_spot(shop, saw.id, plank, :imperial)?.item(1) == Item { ..saw, y: 57 * inch }
}

test "a saw that feeds across a narrow garage is turned to feed along it" {
  across = Item { ..saw, heading: :down }
  moved = with_better_spot(shop_with([across]), across.id, plank, :imperial)?.item(1)
  expect moved?.heading.is_level == true
}

test "there's no spot for a board that's over half as long as a shut garage" {
  expect with_better_spot(
    shop_with([saw]),
    saw.id,
    Board { ..plank, length: 181 * inch },
    :imperial,
  ) is none
}

test "each machine in the example can take the sample, with only itself moved" {
  (shop, board) = (example_shop(), Sample.plank.board)
  for machine in shop.machines() {
    better =
      with_better_spot(shop, machine.id, board, :metric) else panic("{machine.name} has no spot")
    expect better.items.all(item => better.collisions(item).is_empty())
    expect better.items.all(item => item.id == machine.id or shop.items.has(item))
  }
}

test "a saw doesn't step onto a stool" {
  shop = shop_with([saw, thing(2, "Post", 230, 79, 90), thing(3, "Stool", 175, 48, 20)])
  better = with_better_spot(shop, saw.id, plank, :imperial) else panic("there's a spot")
  expect better.items.all(item => better.collisions(item).is_empty())
}

test "there's no spot for a machine that isn't in the plan" {
  expect with_better_spot(shop_with([thing(2, "Post", 230, 79, 90)]), saw.id, plank, :imperial)
    is none
}

test "a spot is found for an 8 ft board in a garage that's 16 ft 2 in long" {
  var shop = Shop(194 * inch, 12 * foot)
  shop.put(Item { ..saw, x: 40 * inch })
  expect with_better_spot(shop, saw.id, plank, :imperial)?.item(1) == Item { ..saw, x: 81 * inch }
}

type Wanted = Int where 6 * foot <= it <= 12 * foot
type Depth = Int where smallest_extent <= it <= 3 * foot
type Spare = Int where 0 <= it <= inch

// There's a cabinet right across each end of the garage, which is too narrow to feed across.
test "a spot is found however little of a lane's length there is to spare" (
  length: Wanted,
  cabinets: (Depth, Depth),
  spare: Spare,
  heading: Heading,
  units: Units,
) {
  (long, short) = (cabinets.0 + 2 * length + spare + cabinets.1, 8 * foot)
  var shop = if heading.is_level { Shop(long, short) } else { Shop(short, long) }
  shop.put(Item { ..saw, x: 0, y: 0, heading })
  for (id, depth, at) in [(2, cabinets.0, 0), (3, cabinets.1, long)] {
    shop.put(
      shop.moved(Item { ..Item(id, :shelves), heading, length: depth, width: short }, at, at)
    )
  }

  expect with_better_spot(shop, saw.id, Board { ..plank, length }, units) is not none
}

const machine_kinds = Kind.all.filter(kind => kind.is_machine())

type Place = Int where 4 * foot <= it <= 7 * foot

// Posts fill all of the floor that the machine, its board and its operator don't need at one spot.
test "a spot is found though there's nothing to spare on any side" (
  kind: u8,
  place: (Place, Place),
  heading: Heading,
  stands_left: Bool,
  units: Units,
) {
  machine = Item(1, machine_kinds[Int(kind) % machine_kinds.size])
  spot = Item { ..machine, x: place.0, y: place.1, heading, stands_left }
  board = Board { ..plank, length: 3 * foot }
  var shop = Shop(16 * foot, 16 * foot)
  lane = Lane(spot, board, shop.standing_room)
  needed = [spot.body(), lane.path(board.length), lane.standing_room]
  floor = shop.garage.inside()
  for i, block in carve([floor], needed.map(it => Block { ..it, z: floor.z })) {
    (length, width) = (block.x.size(), block.y.size())
    if min(length, width) < smallest_extent { continue }
    shop.put(Item { ..Item(i + 2, :post), x: block.x.low, y: block.y.low, length, width })
  }

  shop.put(machine)
  expect with_better_spot(shop, machine.id, board, units) is not none
}
