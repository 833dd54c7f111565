// Wheeling a machine out of the place where it's parked, to a spot where it takes a longer board.
import ./geometry { Point }
import ./item { Heading, Item, Position, is_slid_from }
import ./lane { Board, BoardLength, Lane, Room }
import ./length { Units, centimeter, inch }
import ./placing { is_free, walkways }
import ./run { Run }
import ./shop { Shop }
import ./spots { Search, effort }
import ./travel { solids }

// The machine has only been rolled and turned. It's inside the walls, and isn't in anything fixed
// or in a walkway.
pub spec fn is_working_spot(shop: Shop, machine: Item, spot: Item) -> Bool {
  machine.has_wheels
    and is_rolled(machine, spot)
    and spot.x + spot.size_x() <= shop.garage.width
    and spot.y + spot.size_y() <= shop.garage.depth
    and shop.items.all(item => item.has_wheels or item.id == spot.id or not item.bumps(spot))
    and walkways(shop).all(walkway => not spot.overlaps(walkway))
}

spec fn is_rolled(machine: Item, spot: Item) -> Bool {
  spot == Item { ..machine, x: spot.x, y: spot.y, heading: spot.heading }
}

// Whether a board goes through at a working spot, once what has wheels is out of the way.
pub spec fn works_at(
  shop: Shop,
  machine: Item,
  spot: Item,
  board: Board,
  length: BoardLength,
) -> Bool {
  lane = Lane(spot, board, shop.standing_room)
  is_working_spot(shop, machine, spot)
    and board.width <= machine.widest_board
    and not shop.garage.barriers().any(barrier => lane.is_blocked_by(barrier.block, length))
    and shop.items.all(
      item => item.has_wheels or item.id == spot.id or not blocks(item, lane, length)
    )
}

spec fn blocks(item: Item, lane: Lane, length: BoardLength) -> Bool {
  lane.is_blocked_by(item.body(), length) or lane.is_blocked_by(item.head(), length)
}

spec fn needs_nothing_moved(shop: Shop, spot: Item, board: Board) -> Bool {
  lane = Lane(spot, board, shop.standing_room)
  shop.items.all(
    item => item.id == spot.id or not (item.bumps(spot) or blocks(item, lane, board.length))
  )
}

// A proof knows nothing of a call that runs out of memory, so it has to be told that these don't.
pub spec fn can_be_searched(shop: Shop) -> Bool {
  walkways(shop) returns _ and shop.garage.barriers() returns _
}

// The longest board at any working spot, once what has wheels is out of the way. It has the
// sample's width and thickness, and is 0 if no board goes through.
pub fn longest_rolled_out(shop: Shop, machine: Item, board: Board) -> Room {
  claim if can_be_searched(shop) {
    every length: BoardLength {
      (length <= result) == any spot: Item { works_at(shop, machine, spot, board, length) }
    }
  }

  if not can_roll_out(machine, board) { return 0 }
  longest_in(search_after_rolling(shop, machine, board), machine)
}

fn longest_in(search: Search, machine: Item) -> Room {
  claim every length: BoardLength {
    (length <= result) == any spot: Item { is_rolled(machine, spot) and search.suits(spot, length) }
  }

  Heading.all.map(heading => search.longest(Item { ..machine, heading })).max() else 0
}

// The `longest` board rolled out as it's shown, if that beats the longest where the machine is.
pub fn gain_from_rolling_out(parked: Run, longest: Room, units: Units) -> Room? {
  spec unit = if units == :imperial { inch } else { centimeter }
  claim if result is some(length) { length % unit == 0 and length <= longest < length + unit }
  claim (result is not none) == (longest / unit > parked.longest_after_rolling() / unit)

  shown = units.rounded_down(longest)
  if shown > parked.longest_after_rolling() { shown } else { none }
}

// Whether the sample is stopped where the machine is, but is within the `longest` board rolled out.
pub fn needs_rolling_out(parked: Run, longest: Room) -> Bool {
  claim result == (parked.verdict() is :stopped and parked.board.length <= longest)

  parked.longest_after_rolling() < parked.board.length <= longest
}

// A near working spot for the sample board. It needs nothing else moved, if there's such a spot.
pub fn working_spot(shop: Shop, machine: Item, board: Board, units: Units) -> Item? {
  claim if result is some(spot) { works_at(shop, machine, spot, board, board.length) }
  claim every spot: Item {
    if can_be_searched(shop) and works_at(shop, machine, spot, board, board.length) {
      result is some(found)
        and if needs_nothing_moved(shop, spot, board) { needs_nothing_moved(shop, found, board) }
    }
  }

  if not can_roll_out(machine, board) { return none }
  nearest_spot(search_as_it_is(shop, machine, board), machine, units)
    else nearest_spot(search_after_rolling(shop, machine, board), machine, units)
}

fn nearest_spot(search: Search, machine: Item, units: Units) -> Item? {
  claim if result is some(spot) {
    is_rolled(machine, spot) and search.suits(spot, search.board.length)
  }

  claim if result is none {
    every spot: Item {
      not (is_rolled(machine, spot) and search.suits(spot, search.board.length))
    }
  }

  // Starting on the grid puts both distances on it, even one that needn't have changed.
  poses = Heading.all.map(heading => {
    turned = search.shop.facing(machine, heading)
    Item { ..turned, x: units.snap(turned.x), y: units.snap(turned.y) }
  })

  poses.filter_map(pose => search.nearest_spot(pose, units)).min_by(spot => {
    turns = if spot.heading == machine.heading { 0 } else { 1 }
    (effort(middle_of(machine), middle_of(spot), turns), turns)
  })
}

// The spot as it's given in words. Each distance is rounded to a millimeter or a sixteenth, either
// way, unless the board would then be stopped or something more would have to move.
pub fn rounded_spot(shop: Shop, spot: Item, board: Board, units: Units) -> Item {
  claim is_slid_from(result, spot)
  claim (result.x - spot.x).abs() < units.finest and (result.y - spot.y).abs() < units.finest
  claim if is_ready_at(shop, spot, board) { is_ready_at(shop, result, board) }

  // A distance is only left finer than usual if it wouldn't do when it was rounded.
  claim if result.x % units.finest != 0 {
    every x in roundings(spot.x, units) { not is_ready_at(shop, Item { ..result, x }, board) }
  }

  claim if result.y % units.finest != 0 {
    every y in roundings(spot.y, units) { not is_ready_at(shop, Item { ..result, y }, board) }
  }

  (xs, ys) = (roundings(spot.x, units), roundings(spot.y, units))
  for x in xs {
    for y in ys {
      if is_ready_at(shop, Item { ..spot, x, y }, board) { return Item { ..spot, x, y } }
    }
  }

  for x in xs {
    if is_ready_at(shop, Item { ..spot, x }, board) { return Item { ..spot, x } }
  }

  for y in ys {
    if is_ready_at(shop, Item { ..spot, y }, board) { return Item { ..spot, y } }
  }

  spot
}

// The whole millimeters or sixteenths on each side of a distance, with the nearer first.
fn roundings(distance: Position, units: Units) -> List<Position> {
  claim every at: Position {
    result.has(at) == (at % units.finest == 0 and (at - distance).abs() < units.finest)
  }

  nearer = units.as_shown(distance)
  other = if nearer < distance { nearer + units.finest } else { nearer - units.finest }
  [nearer, other]
    .filter(at => (at - distance).abs() < units.finest)
    .filter_map(at => Position.of(at))
}

fn is_ready_at(shop: Shop, spot: Item, board: Board) -> Bool {
  claim if spot.has_wheels {
    result
      == (works_at(shop, spot, spot, board, board.length)
        and needs_nothing_moved(shop, spot, board))
  }

  is_free(shop, spot, walkways(shop)) and Run(shop, spot, board).verdict() is :fits
}

fn middle_of(item: Item) -> Point {
  Point { x: item.x + item.size_x() / 2, y: item.y + item.size_y() / 2, z: 0 }
}

fn can_roll_out(machine: Item, board: Board) -> Bool {
  machine.has_wheels and board.width <= machine.widest_board
}

fn search_as_it_is(shop: Shop, machine: Item, board: Board) -> Search {
  proved require can_roll_out(machine, board)
  claim result.board == board and can_be_searched(shop)
  claim every spot: Item {
    if is_rolled(machine, spot) {
      result.suits(spot, board.length)
        == (works_at(shop, machine, spot, board, board.length)
          and needs_nothing_moved(shop, spot, board))
    }
  }

  search_among(shop, shop, machine, board)
}

fn search_after_rolling(shop: Shop, machine: Item, board: Board) -> Search {
  proved require can_roll_out(machine, board)
  claim result.board == board and can_be_searched(shop)
  claim every length: BoardLength {
    every spot: Item {
      if is_rolled(machine, spot) {
        result.suits(spot, length) == works_at(shop, machine, spot, board, length)
      }
    }
  }

  search_among(shop.fixed_part(), shop, machine, board)
}

// Other machines' lanes don't matter, since one runs at a time.
fn search_among(staying: Shop, shop: Shop, machine: Item, board: Board) -> Search {
  proved require staying.garage == shop.garage
  claim result.shop == staying and result.board == board and result.keep_clear == walkways(shop)
  claim can_be_searched(shop)
  claim every lane: Lane {
    every length: BoardLength {
      result.solids.any(block => lane.is_blocked_by(block, length))
        == (shop.garage.barriers().any(barrier => lane.is_blocked_by(barrier.block, length))
          or staying.items.any(item => item.id != machine.id and blocks(item, lane, length)))
    }
  }

  Search {
    shop: staying,
    board,
    solids: solids(Run(staying, machine, board)),
    keep_clear: walkways(shop),
  }
}
