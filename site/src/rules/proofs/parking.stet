// The lemmas behind the claims of `Parking.new`.
part of parking

proof fn one_more_is_made(moves: [Move], move: Move, start: Shop, before: Shop, after: Shop) {
  require is_made(moves, start, before) and moves.all(earlier => earlier.from.id != move.from.id)
  require move.is_allowed(before) and move.leads(before, after)

  claim is_made(moves + [move], start, after)

  prove every item in before.items {
    if move.to is some(spot) { item.id == spot.id or not spot.bumps(item) }
  }
}

proof fn only_fixed_blockers_are_left(
  moves: [Move],
  before: Shop,
  after: Shop,
  run: Run,
  checked: Run,
) {
  spec length = run.board.length

  require is_made(moves, before, after)
  require run.others == before.items.filter(item => item.id != run.machine.id)
  require checked.others == after.items.filter(item => item.id != run.machine.id)
  require every item in run.others {
    if item.has_wheels and run.limit(item) < length { moves.any(move => move.from == item) }
  }

  require every move in moves {
    move.from.has_wheels and if move.to is some(spot) { run.limit(spot) >= length }
  }

  claim every item in checked.others {
    if run.limit(item) < length { not item.has_wheels and run.others.has(item) }
  }

  claim every item in run.others { item.has_wheels or checked.others.has(item) }
}
