// The lemmas behind the claims on rolling things aside, and then those on rolling a machine out.
part of parking

proof fn one_more_is_made(moves: [Move], move: Move, start: Shop, before: Shop, after: Shop) {
  require is_made(moves, start, before) and moves.all(earlier => earlier.from.id != move.from.id)
  require move.is_allowed(before) and move.leads(before, after)

  claim is_made(moves + [move], start, after)

  prove every item in before.items {
    if move.to is some(spot) { item.id == spot.id or not spot.bumps(item) }
  }
}

proof fn only_fixed_blockers_are_left(
  moves: [Move],
  before: Shop,
  after: Shop,
  run: Run,
  checked: Run,
) {
  spec length = run.board.length

  require is_made(moves, before, after)
  require run.others == before.items.filter(item => item.id != run.machine.id)
  require checked.others == after.items.filter(item => item.id != run.machine.id)
  require every item in run.others {
    if item.has_wheels and run.limit(item) < length { moves.any(move => move.from == item) }
  }

  require every move in moves {
    move.from.has_wheels and if move.to is some(spot) { run.limit(spot) >= length }
  }

  claim every item in checked.others {
    if run.limit(item) < length { not item.has_wheels and run.others.has(item) }
  }

  claim every item in run.others { item.has_wheels or checked.others.has(item) }
}

proof fn only_fixed_blockers_stop_it(run: Run, checked: Run) {
  spec length = run.board.length

  require checked.lane == run.lane and checked.barriers == run.barriers
  require checked.machine == run.machine and checked.board == run.board
  require every item in checked.others {
    if run.limit(item) < length { not item.has_wheels and run.others.has(item) }
  }

  require every item in run.others { item.has_wheels or checked.others.has(item) }

  claim checked.is_clear(checked.others, length)
    == run.is_clear(run.others.filter(item => not item.has_wheels), length)
}

// `moved` has the machine at its spot, and `parking` has that plan's blockers rolled aside.
proof fn rolling_out_works(
  shop: Shop,
  machine: Item,
  spot: Item,
  board: Board,
  moved: Shop,
  parking: Parking,
) {
  spec (moves, after) = (parking.moves, parking.after)
  spec before = Run(shop, spot, board)
  spec run = Run(moved, spot, board)

  require can_be_searched(shop) and shop.items.has(machine)
  require works_at(shop, machine, spot, board, board.length)
  require moved.garage == shop.garage and moved.standing_room == shop.standing_room
  require moved.items.has(spot)
  require every item in shop.items { item.id == spot.id or moved.items.has(item) }
  require every item in moved.items { item.id == spot.id or shop.items.has(item) }
  require moves.map(move => move.from) == before.to_clear()
  require is_made(moves, moved, after) and are_best(moves, moved, after, run)

  claim run.verdict() is not :stopped
  claim is_in_place(spot, after)
  claim leaves_the_rest(moves, machine, shop, after)
  claim are_best(moves, shop, after, before)

  blockers = before.to_clear()
  prove every item in blockers { moves.any(move => move.from == item) }
  prove every move in moves { blockers.has(move.from) and move.from.id != spot.id }
  nothing_fixed_stops(shop, machine, run)
  its_place_is_cleared(moves, moved, after, spot)

  // The blockers' places were chosen with the machine at its spot, and not where it was.
  prove kept_clear(moved, run.lane, board) == kept_clear(shop, before.lane, board)
  prove every place: Item {
    if shop.has_room_for(place) and after.has_room_for(place) { moved.has_room_for(place) }
  }
}

proof fn nothing_fixed_stops(shop: Shop, machine: Item, run: Run) {
  require can_be_searched(shop)
  require works_at(shop, machine, run.machine, run.board, run.board.length)
  require run.lane == Lane(run.machine, run.board, shop.standing_room)
  require run.barriers == shop.garage.barriers()
  require every item in run.others { item.id != run.machine.id and shop.items.has(item) }

  claim run.is_clear(run.others.filter(item => not item.has_wheels), run.board.length)
}

proof fn its_place_is_cleared(moves: [Move], before: Shop, after: Shop, spot: Item) {
  require is_made(moves, before, after) and before.items.has(spot)
  require moves.all(move => move.from.id != spot.id)
  require spot.x + spot.size_x() <= before.garage.width
  require spot.y + spot.size_y() <= before.garage.depth
  require every item in before.items {
    if item.id != spot.id and item.bumps(spot) { moves.any(move => move.from == item) }
  }

  claim after.items.has(spot) and after.has_room_for(spot)
}
