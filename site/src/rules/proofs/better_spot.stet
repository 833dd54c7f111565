// The lemmas behind the claim that `with_better_spot` misses no spot.
part of better_spot

// Whether a block is part of what a run needs, and can have with a machine like this in the garage.
spec fn is_space_in_use(run: Run, has_wheels: Bool, block: Block) -> Bool {
  length =
    min(run.board.length, if has_wheels { run.longest() } else { run.longest_after_rolling() })
  length > 0 and (block == run.lane.path(length) or block == run.lane.standing_room)
}

spec fn is_taken(shop: Shop, machine: Item, board: Board, block: Block) -> Bool {
  walkways(shop).has(block) or any other in shop.items {
    other.id != machine.id
      and other.is_machine()
      and is_space_in_use(Run(shop, other, board), machine.has_wheels, block)
  }
}

proof fn nothing_good_is_ruled_out(search: Search, machine: Item, better: Shop) {
  spec shop = search.shop
  spec board = search.board

  require shop.items.has(machine) and search.solids == solids(Run(shop, machine, board))
  require every block in search.keep_clear { is_taken(shop, machine, board, block) }
  require would_do(shop, better, machine.id, board)

  claim board.width <= machine.widest_board
  claim any spot: Item {
    is_same_but_for_place(machine, spot) and search.suits(spot, board.length)
  }

  if better.item(machine.id) is some(spot) {
    prove is_same_but_for_place(machine, spot)
    prove every item in shop.items { item.id == machine.id or better.items.has(item) }
    prove better.has_room_for(spot) and Run(better, spot, board).verdict() is :fits
    prove shop.has_room_for(spot)
    misses_the_solids(Run(shop, machine, board), Run(better, spot, board))
    prove every other in shop.items {
      if other.id != machine.id and other.is_machine() {
        every block: Block {
          if is_space_in_use(Run(shop, other, board), spot.has_wheels, block) {
            not spot.overlaps(block)
          }
        }
      }
    } by {
      misses_the_space_in_use(Run(shop, other, board), Run(better, other, board), spot)
    }

    prove every block in search.keep_clear { not spot.overlaps(block) }
    prove search.suits(spot, board.length)
  }
}

proof fn misses_the_solids(before: Run, after: Run) {
  require after.is_clear(after.others, after.board.length)
  require before.barriers == after.barriers and before.others.all(item => after.others.has(item))

  claim not solids(before).any(block => after.lane.is_blocked_by(block, after.board.length))
}

proof fn misses_the_space_in_use(before: Run, after: Run, spot: Item) {
  require before.longest() returns _ and before.longest_after_rolling() returns _
  require after.longest() returns _ and after.longest_after_rolling() returns _
  require before.lane == after.lane and after.others.has(spot) and loses_no_length(before, after)

  claim every block: Block {
    if is_space_in_use(before, spot.has_wheels, block) { not spot.overlaps(block) }
  }
}
