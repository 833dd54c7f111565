import ./example { example_shop }
import ./garage { Door }
import ./helpers {
  Clutters, Feet, across_garage, figures_in, garage_with, items_of, machine_kind, moving_cost,
  parked_planer, planer_garage, planer_garage_with_door, planer_garage_with_side_doors, plank,
  platform, usual,
}
import ./lane { SampleLength }
import ./length { centimeter, foot, inch }
import ./parking { Parking }
import ./samples { Sample }
import ./wording { describe_parking }

fn longest_for(shop: Shop) -> Int { longest_rolled_out(shop, shop.items[0], plank) }

// The planer's cutter is 15 inches from the right wall. The bandsaw's could be 11 from it, but the
// driveway is 20 ft long, so it does best with 21 ft on each side.
test "the example's machines take their longest boards at the garage door" {
  shop = example_shop()
  expect shop.machines().map(machine => longest_rolled_out(shop, machine, plank))
    == [0, 249 * inch, 0, 0, 252 * inch]
}

test "a planer in a shut garage takes half of its length, if it has wheels" {
  expect longest_for(planer_garage([])) == 8 * foot
  expect longest_for(garage_with(192, 96, [Item { ..parked_planer, has_wheels: false }])) == 0
}

test "no spot helps with a board that's too wide, or a machine that's bigger than the garage" {
  expect longest_rolled_out(planer_garage([]), parked_planer, Sample.sheet.board) == 0
  expect longest_for(garage_with(192, 96, [Item { ..parked_planer, length: 193 * inch }])) == 0
}

test "the space beyond a door only counts while it's open" {
  expect longest_for(planer_garage_with_door(true)) == 126 * inch
  expect longest_for(planer_garage_with_door(false)) == 8 * foot
}

test "a bench that the board would pass over is in the machine's way, unless it has wheels" {
  bench = across_garage(2, :workbench, 90)
  expect longest_for(planer_garage([bench])) == 8 * foot
  expect longest_for(planer_garage([Item { ..bench, has_wheels: false }])) == 75 * inch
}

// The planer and its operator need 46 inches.
test "a spot counts though it has nothing to spare beside a low platform" {
  expect longest_for(planer_garage([platform(46)])) == 8 * foot
  expect longest_for(planer_garage([platform(45)])) == 58 * inch
}

test "a machine can't stand in a side door's walkway" {
  expect longest_for(planer_garage_with_side_doors()) == 65 * inch
}

fn spot_in(shop: Shop, board: Board = plank, units: Units = :imperial) -> Item? {
  working_spot(shop, shop.items[0], board, units)
}

fn planer_at(x: Int, y: Int) -> Item { Item { ..parked_planer, x: x * inch, y: y * inch } }

test "the planer is rolled just far enough for its board and its operator" {
  expect spot_in(planer_garage([])) == planer_at(81, 24)
  expect spot_in(planer_garage([]), board: Board { ..plank, length: 8 * foot + 1 }) is none
}

test "it goes further to leave a cart where it is, but not if that's no use" {
  expect spot_in(planer_garage([usual(2, :cart, 81, 0)])) == planer_at(81, 44)
  expect spot_in(planer_garage([across_garage(2, :workbench, 90)])) == planer_at(81, 24)
}

// Turned round, it can stay against the top wall. As it faces, it has to leave room to stand.
test "it's only turned round to save over 3 ft" {
  for (standing_room, spot) in [
    (36, planer_at(81, 36)),
    (37, Item { ..planer_at(81, 0), heading: :left }),
  ] {
    var shop = planer_garage([])
    shop.standing_room = standing_room * inch
    expect spot_in(shop) == spot
  }
}

test "both distances are on the grid, if there's room for that" {
  planer = planer_at(0, 31)
  expect spot_in(garage_with(200, 96, [planer]), units: :metric)
    == Item { ..planer, x: 206 * centimeter, y: 78 * centimeter }
  expect spot_in(garage_with(192, 96, [planer]), units: :metric)
    == Item { ..planer, x: 81 * inch, y: 78 * centimeter }
}

// The machine comes first, in a garage of 16 ft by 12 that has a side door and a window.
data Layout { kind: u8, x: Feet, y: Feet, heading: Heading, stands_left: Bool, clutter: Clutters }

fn Layout.shop(self) -> Shop {
  machine = Item {
    ..usual(1, machine_kind(@kind), @x * 12, @y * 12),
    heading: @heading,
    stands_left: @stands_left,
    has_wheels: true,
  }

  var shop = garage_with(192, 144, [machine] + items_of(@clutter))
  shop.put_door(Door { ..Door(20, :side_door, :left), offset: 2 * foot })
  shop.put_door(Door { ..Door(21, :window, :top), offset: 9 * foot })
  shop
}

fn is_working(shop: Shop, spot: Item) -> Bool {
  shop.moved(spot, spot.x, spot.y) == spot
    and shop.collisions(spot).all(item => item.has_wheels)
    and not walkways(shop).any(walkway => spot.overlaps(walkway))
}

// The slow way is to try every heading at every foot of the floor.
fn working_spots_on_a_grid(shop: Shop) -> List<Item> {
  spots = Heading.all.flat_map(
    heading => List.filled_by(
      16 * 12,
      at => shop.moved(Item { ..shop.items[0], heading }, at % 16 * foot, at / 16 * foot),
    )
  )

  spots.filter(spot => is_working(shop, spot))
}

test "no working spot on a grid takes a longer board" (layout: Layout) {
  shop = layout.shop()
  longest = longest_for(shop)
  expect working_spots_on_a_grid(shop)
    .all(spot => Run(shop, spot, plank).longest_after_rolling() <= longest)
}

test "the longest board goes through at a working spot, and a longer one has no spot" (
  layout: Layout,
  units: Units,
) {
  shop = layout.shop()
  length = SampleLength.of(longest_for(shop)) else return
  board = Board { ..plank, length }
  spot = spot_in(shop, board: board, units: units) else panic("there's a spot")
  expect spot == Item { ..shop.items[0], x: spot.x, y: spot.y, heading: spot.heading }
  expect is_working(shop, spot) and Run(shop, spot, board).longest_after_rolling() == length
  expect spot_in(shop, board: Board { ..plank, length: length + 1 }, units: units) is none
}

fn is_ready(shop: Shop, spot: Item, board: Board) -> Bool {
  shop.collisions(spot).is_empty() and Run(shop, spot, board).verdict() is :fits
}

test "no spot on a grid saves moving things, or else is much nearer" (layout: Layout) {
  (shop, board) = (layout.shop(), Board { ..plank, length: 5 * foot })
  (machine, found) = (shop.items[0], spot_in(shop, board: board))
  for spot in working_spots_on_a_grid(shop) {
    if Run(shop, spot, board).verdict() is :stopped { continue }
    best = found else panic("there's a spot")
    if is_ready(shop, spot, board) == is_ready(shop, best, board) {
      expect moving_cost(machine, best) <= moving_cost(machine, spot) + 2 * inch
    } else {
      expect is_ready(shop, best, board)
    }
  }
}

test "rolling out moves only the machine and its real blockers, and none into anything" (
  layout: Layout,
) {
  (shop, board) = (layout.shop(), Board { ..plank, length: 7 * foot })
  spot = spot_in(shop, board: board) else return
  parking = Parking.rolled_out(shop, shop.items[0], spot, board)
  (after, run) = (parking.after, Run(shop, spot, board))
  expect after.items[0] == spot and is_ready(after, spot, board)
  for item in shop.items[1..] {
    is_blocker = item.bumps(spot) or run.is_blocked_by(item, board.length)
    expect parking.moves.count(move => move.from == item) == if is_blocker { 1 } else { 0 }
    if not is_blocker { expect after.items.has(item) }
    if is_blocker and after.item(item.id) is some(now) {
      expect item.has_wheels and after.collisions(now).is_empty()
    }
  }
}

// The spot may have been found in other units than it's written in. The longest board leaves no
// slack.
test "a spot's figures work as they're written, and are only finer where they have to be" (
  layout: Layout,
  found_in: Units,
  units: Units,
  slack: u8,
) {
  var shop = layout.shop()
  shop.resize(shop.garage.width + slack, shop.garage.depth)
  board = Board { ..plank, length: SampleLength.of(longest_for(shop) - slack % 4 * 20) else return }
  spot = spot_in(shop, board: board, units: found_in) else panic("there's a spot")
  figures =
    figures_in(describe_parking(Parking.rolled_out(shop, shop.items[0], spot, board), units))
  [x, y] = figures.filter_map(figure => units.read(figure)) else panic("both can be typed")
  expect is_as_good(shop, Item { ..spot, x, y }, spot, board)
  expect (x - spot.x).abs() < units.finest and (y - spot.y).abs() < units.finest
  expect units == :imperial or figures.all(figure => figure.ends_with(" cm"))
  for usual in [
    Item { ..spot, x: units.as_shown(x), y },
    Item { ..spot, x, y: units.as_shown(y) },
  ] {
    expect (usual.x, usual.y) == (x, y) or not is_as_good(shop, usual, spot, board)
  }
}

// Whether the board goes through at a place, with no more moved than there has to be for the spot.
fn is_as_good(shop: Shop, place: Item, spot: Item, board: Board) -> Bool {
  (run, named) = (Run(shop, place, board), Run(shop, spot, board).to_clear())
  is_working(shop, place)
    and run.verdict() is not :stopped
    and run.to_clear().all(item => named.has(item))
}
