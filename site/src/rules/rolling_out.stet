// Wheeling a machine out of the place where it's parked, to a spot where it takes a longer board.
import ./geometry { Point }
import ./item { Heading, Item }
import ./lane { Board, Room }
import ./length { Units }
import ./placing { walkways }
import ./run { Run }
import ./shop { Shop }
import ./spots { Search, effort }
import ./travel { solids }

// The longest board at any working spot, once what has wheels is out of the way. It has the
// sample's width and thickness, and is 0 if no board goes through.
pub fn longest_rolled_out(shop: Shop, machine: Item, board: Board) -> Room {
  if not can_roll_out(machine, board) { return 0 }
  search = search_in(shop.fixed_part(), machine, board)
  Heading.all.map(heading => search.longest(Item { ..machine, heading })).max() else 0
}

// The `longest` board rolled out as it's shown, if that beats the longest where the machine is.
pub fn gain_from_rolling_out(parked: Run, longest: Room, units: Units) -> Room? {
  shown = units.rounded_down(longest)
  if shown > parked.longest_after_rolling() { shown } else { none }
}

// Whether the sample is stopped where the machine is, but is within the `longest` board rolled out.
pub fn needs_rolling_out(parked: Run, longest: Room) -> Bool {
  parked.longest_after_rolling() < parked.board.length <= longest
}

// A near working spot for the sample board. It needs nothing else moved, if there's such a spot.
pub fn working_spot(shop: Shop, machine: Item, board: Board, units: Units) -> Item? {
  if not can_roll_out(machine, board) { return none }
  nearest_spot(shop, machine, board, units)
    else nearest_spot(shop.fixed_part(), machine, board, units)
}

fn nearest_spot(shop: Shop, machine: Item, board: Board, units: Units) -> Item? {
  search = search_in(shop, machine, board)

  // Starting on the grid puts both distances on it, even one that needn't have changed.
  poses = Heading.all.map(heading => {
    turned = shop.facing(machine, heading)
    Item { ..turned, x: units.snap(turned.x), y: units.snap(turned.y) }
  })

  poses.filter_map(pose => search.nearest_spot(pose, units)).min_by(spot => {
    turns = if spot.heading == machine.heading { 0 } else { 1 }
    (effort(middle_of(machine), middle_of(spot), turns), turns)
  })
}

fn middle_of(item: Item) -> Point {
  Point { x: item.x + item.size_x() / 2, y: item.y + item.size_y() / 2, z: 0 }
}

fn can_roll_out(machine: Item, board: Board) -> Bool {
  machine.has_wheels and board.width <= machine.widest_board
}

// Other machines' lanes don't matter, since one runs at a time.
fn search_in(shop: Shop, machine: Item, board: Board) -> Search {
  Search { shop, board, solids: solids(Run(shop, machine, board)), keep_clear: walkways(shop) }
}
