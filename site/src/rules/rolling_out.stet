// Wheeling a machine out of the place where it's parked, to a spot where it takes a longer board.
import ./item { Heading, Item }
import ./lane { Board, Room }
import ./placing { walkways }
import ./run { Run }
import ./shop { Shop }
import ./spots { Search }
import ./travel { solids }

// The longest board at any working spot, once what has wheels is out of the way. It has the
// sample's width and thickness, and is 0 if no board goes through.
pub fn longest_rolled_out(shop: Shop, machine: Item, board: Board) -> Room {
  if not can_roll_out(machine, board) { return 0 }
  search = search_in(shop.fixed_part(), machine, board)
  Heading.all.map(heading => search.longest(Item { ..machine, heading })).max() else 0
}

fn can_roll_out(machine: Item, board: Board) -> Bool {
  machine.has_wheels and board.width <= machine.widest_board
}

// Other machines' lanes don't matter, since one runs at a time.
fn search_in(shop: Shop, machine: Item, board: Board) -> Search {
  Search { shop, board, solids: solids(Run(shop, machine, board)), keep_clear: walkways(shop) }
}
