// Finds somewhere to put a machine so that the sample board goes through. The search works out
// every place that's left for it, and the full check has the last word.
import ./geometry { Block }
import ./item { Heading, Item }
import ./lane { Board, Lane, Room }
import ./length { Units }
import ./placing { is_free, walkways }
import ./run { Run }
import ./shop { Shop }
import ./spots { Search, effort }
import ./travel { solids }

part proofs/better_spot

spec fn is_same_but_for_place(was: Item, now: Item) -> Bool {
  now == Item { ..was, x: now.x, y: now.y, heading: now.heading, stands_left: now.stands_left }
}

// The machine is only moved or turned, and nothing else changes.
spec fn is_only_moved(shop: Shop, better: Shop, id: Int) -> Bool {
  better.garage == shop.garage
    and better.standing_room == shop.standing_room
    and better.items.size == shop.items.size
    and every i, was in shop.items {
      if was.id == id {
        is_same_but_for_place(was, better.items[i])
      } else {
        better.items[i] == was
      }
    }
}

// It's inside the garage, it isn't in anything or in a doorway, and the board goes through it.
spec fn is_well_placed(shop: Shop, better: Shop, id: Int, board: Board) -> Bool {
  any item in better.items {
    item.id == id
      and better.has_room_for(item)
      and walkways(shop).all(walkway => not item.overlaps(walkway))
      and Run(better, item, board).verdict() is :fits
  }
}

// No other machine loses any of the board's length, whether or not things are rolled aside for it.
spec fn costs_others_nothing(shop: Shop, better: Shop, id: Int, board: Board) -> Bool {
  every other in shop.items {
    if other.id != id and other.is_machine() {
      Run(better, other, board).longest() >= min(board.length, Run(shop, other, board).longest())
        and Run(better, other, board).longest_after_rolling()
          >= min(board.length, Run(shop, other, board).longest_after_rolling())
    }
  }
}

// A proof knows nothing of a call that runs out of memory, so it has to be told that these don't.
spec fn can_be_checked(shop: Shop, board: Board) -> Bool {
  every item in shop.items {
    Run(shop, item, board).longest() returns _
      and Run(shop, item, board).longest_after_rolling() returns _
      and Run(shop, item, board).verdict() returns _
  }
}

spec fn would_do(shop: Shop, better: Shop, id: Int, board: Board) -> Bool {
  can_be_checked(shop, board)
    and can_be_checked(better, board)
    and is_only_moved(shop, better, id)
    and is_well_placed(shop, better, id, board)
    and costs_others_nothing(shop, better, id, board)
}

// The plan with the machine moved to a spot that's near.
pub fn with_better_spot(shop: Shop, id: Int, board: Board, units: Units) -> Shop? {
  claim if result is some(better) { is_only_moved(shop, better, id) }
  claim if result is some(better) { is_well_placed(shop, better, id, board) }
  claim if result is some(better) { costs_others_nothing(shop, better, id, board) }

  // It only says that there's no spot when there's none.
  claim if result is none {
    every better: Shop { not would_do(shop, better, id, board) }
  }

  machine = try shop.item(id)
  spot = try spot_for(shop, machine, board, units)
  if not is_free(shop, spot, walkways(shop)) { panic("the spot that was found isn't free") }
  var moved = copy shop
  moved.put(spot)

  // This is the item that the second claim is about.
  prove moved.items.has(spot) and moved.has_room_for(spot)
  if not is_improvement(shop, moved, id, board) { panic("the spot that was found doesn't help") }
  moved
}

// The board now goes through the machine that moved, and no other machine has lost any of the
// board's length, whether or not things are rolled aside for it.
fn is_improvement(before: Shop, after: Shop, id: Int, board: Board) -> Bool {
  after.items.all(item => {
    if item.id == id { return Run(after, item, board).verdict() is :fits }
    not item.is_machine() or loses_no_length(Run(before, item, board), Run(after, item, board))
  })
}

fn loses_no_length(before: Run, after: Run) -> Bool {
  wanted = before.board.length
  after.longest() >= min(wanted, before.longest())
    and after.longest_after_rolling() >= min(wanted, before.longest_after_rolling())
}

fn spot_for(shop: Shop, machine: Item, board: Board, units: Units) -> Item? {
  proved require shop.items.has(machine)
  claim if result is some(spot) { is_same_but_for_place(machine, spot) }
  claim if result is none {
    every better: Shop { not would_do(shop, better, machine.id, board) }
  }

  run = Run(shop, machine, board)
  search = Search { shop, board, solids: solids(run), keep_clear: taken(shop, machine, board) }

  prove every better: Shop {
    if would_do(shop, better, machine.id, board) {
      not run.is_too_wide() and any spot: Item {
        is_same_but_for_place(machine, spot) and search.suits(spot, board.length)
      }
    }
  } by {
    nothing_good_is_ruled_out(search, machine, better)
  }

  if run.is_too_wide() { none } else { best_spot(search, machine, units) }
}

// The walkways, and the space that the other machines need this one to stay out of. Without wheels,
// it also has to stay out of what they'd use after rolling things aside.
fn taken(shop: Shop, machine: Item, board: Board) -> List<Block> {
  claim every block in result { is_taken(shop, machine, board, block) }

  neighbors = shop.machines().filter(other => other.id != machine.id)
  walkways(shop) + neighbors.flat_map(other => {
    run = Run(shop, other, board)
    longest = if machine.has_wheels { run.longest() } else { run.longest_after_rolling() }
    space_in_use(run.lane, min(board.length, longest))
  })
}

fn space_in_use(lane: Lane, length: Room) -> List<Block> {
  if length == 0 { [] } else { [lane.path(length), lane.standing_room] }
}

fn best_spot(search: Search, machine: Item, units: Units) -> Item? {
  claim if result is some(spot) { is_same_but_for_place(machine, spot) }
  claim if result is none {
    every spot: Item {
      not (is_same_but_for_place(machine, spot) and search.suits(spot, search.board.length))
    }
  }

  poses = Heading.all.flat_map(heading => [true, false].map(stands_left => Item {
    ..search.shop.facing(machine, heading),
    stands_left,
  }))

  poses.filter_map(pose => search.nearest_spot(pose, units)).min_by(spot => {
    turns = (if spot.heading == machine.heading { 0 } else { 1 })
      + (if spot.stands_left == machine.stands_left { 0 } else { 1 })
    effort(search.shop.facing(machine, spot.heading).place(), spot.place(), turns)
  })
}
