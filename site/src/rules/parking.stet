// The garage once a machine's blockers are rolled aside, and perhaps the machine is rolled out too.
// It doesn't look for a route to get anything there.
import ./geometry { Block }
import ./item { Heading, Item, is_slid_from }
import ./lane { Board, Lane }
import ./length { Units, inch }
import ./placing { is_free, walkways }
import ./pushing { is_as_well_parked, pushed_aside }
import ./rolling_out { can_be_searched, rounded_spot, works_at }
import ./run { Run }
import ./shop { Shop, has_distinct_ids }

part proofs/parking

const elbow_room = 2 * inch

// `to` is none if no room was found for it in the garage.
pub data Move { from: Item, to: Item? }

pub fn Move.is_turn(self) -> Bool { @to is some(spot) and spot.heading != @from.heading }

// `run` is the machine's check, made afresh in the garage as it is `after` the moves. If the
// machine has been rolled out, `rolled_out_from` is where it was.
pub type Parking {
  pub readonly moves: List<Move>,
  pub readonly after: Shop,
  pub readonly run: Run,
  pub readonly rolled_out_from: Item? = none,
}

pub fn Parking.new(shop: Shop, machine: Item, board: Board) -> Parking {
  spec before = Run(shop, machine, board)

  // The board goes through afterward, unless something fixed stops it.
  claim result.run == Run(result.after, machine, board)
  claim (result.run.verdict() is :fits) == (before.verdict() is not :stopped)

  // Just the blockers that have wheels are moved or turned, and none of them into anything.
  claim result.moves.map(move => move.from) == before.to_move(board.length)
  claim is_made(result.moves, shop, result.after)

  // Each of them is pushed to a wall if it can be.
  claim are_best(result.moves, shop, result.after, before)

  with_moved(shop, machine, board, Run(shop, machine, board).to_move(board.length))
}

// The machine goes first, so its blockers keep clear of it and may take the place that it left.
pub fn Parking.rolled_out(shop: Shop, machine: Item, spot: Item, board: Board) -> Parking {
  spec is_working = can_be_searched(shop)
    and shop.items.has(machine)
    and works_at(shop, machine, spot, board, board.length)
  spec before = Run(shop, spot, board)

  // The machine is at its spot and in nothing, and the board goes through.
  claim result.run == Run(result.after, spot, board) and result.rolled_out_from == machine
  claim if is_working {
    is_in_place(spot, result.after) and result.run.verdict() is :fits
  }

  // Besides it, just its blockers are moved or turned, and none of them into anything.
  claim if is_working { result.moves.map(move => move.from) == before.to_clear() }
  claim if is_working { leaves_the_rest(result.moves, machine, shop, result.after) }
  claim every move in result.moves { move.from.has_wheels and move.is_done_in(result.after) }

  // Each blocker is pushed to a wall if it can be, by the path at the working spot.
  claim if is_working { are_best(result.moves, shop, result.after, before) }

  var moved = copy shop
  moved.put(spot)
  parking = with_moved(moved, spot, board, Run(shop, spot, board).to_clear())
  proof if is_working {
    rolling_out_works(shop, machine, spot, board, moved, parking)
  }

  Parking { ..parking, rolled_out_from: machine }
}

// Parks the blockers one at a time.
fn with_moved(shop: Shop, machine: Item, board: Board, blockers: [Item]) -> Parking {
  spec before = Run(shop, machine, board)
  proved require has_distinct_ids(blockers)
  proved require every item in blockers { item.has_wheels and before.others.has(item) }
  proved require every item in before.others {
    if item.has_wheels and before.is_blocked_by(item, board.length) { blockers.has(item) }
  }

  claim result.run == Run(result.after, machine, board)
  claim (result.run.verdict() is :fits) == (before.verdict() is not :stopped)
  claim result.moves.map(move => move.from) == blockers
  claim is_made(result.moves, shop, result.after)
  claim are_best(result.moves, shop, result.after, before)

  run = Run(shop, machine, board)
  keep_clear = kept_clear(shop, run.lane, board)

  var after = copy shop, moves = List<Move>()
  for at, item in blockers {
    invariant moves.map(move => move.from) == blockers[..at]
    invariant is_made(moves, shop, after)
    invariant every move in moves { is_best(move, shop, after, machine.heading, keep_clear) }

    // Each place is clear of the whole path, so no later move has to undo one.
    invariant every move in moves {
      if move.to is some(spot) { not run.is_blocked_by(spot, board.length) }
    }

    move = Move { from: item, to: place_for(after, item, machine.heading, keep_clear) }
    prove if move.to is some(spot) {
      not spot.overlaps(keep_clear[0]) and not spot.overlaps(keep_clear[1])
    }

    prove if move.to is some(spot) { not run.is_blocked_by(spot, board.length) }
    spec so_far = after
    move.make(edit after)
    proof one_more_is_made(moves, move, shop, so_far, after)
    moves.push(move)
  }

  checked = Run(after, machine, board)
  prove checked.lane == run.lane and checked.barriers == run.barriers
  prove every item in blockers { moves.any(move => move.from == item) }
  prove every move in moves { blockers.has(move.from) and move.from.has_wheels }
  proof only_fixed_blockers_are_left(moves, shop, after, run, checked)
  proof only_fixed_blockers_stop_it(run, checked)
  Parking { moves, run: checked, after }
}

fn kept_clear(shop: Shop, lane: Lane, board: Board) -> List<Block> {
  path = lane.path(board.length)
  roomy_path = Block { ..path, x: path.x.grown(elbow_room), y: path.y.grown(elbow_room) }
  [roomy_path, lane.standing_room] + walkways(shop)
}

// Whether each move's place is the best that keeps out of the way of a run.
spec fn are_best(moves: [Move], before: Shop, after: Shop, run: Run) -> Bool {
  every move in moves {
    is_best(move, before, after, run.machine.heading, kept_clear(before, run.lane, run.board))
  }
}

// Whether a move's place is kept clear of `keep_clear`, and is as good as any that's free both
// before and after.
spec fn is_best(move: Move, before: Shop, after: Shop, feed: Heading, keep_clear: [Block]) -> Bool {
  (if move.to is some(found) { keep_clear.all(block => not found.overlaps(block)) })
    and every spot: Item {
      if is_slid_from(spot, move.from)
          and before.has_room_for(spot)
          and after.has_room_for(spot)
          and keep_clear.all(block => not spot.overlaps(block)) {
        move.to is some(found)
          and found.heading == move.from.heading
          and is_as_well_parked(found, spot, move.from, before.garage, feed)
      }
    }
}

// Whether a thing has only been moved, and perhaps given a quarter turn.
spec fn is_rolled_from(spot: Item, was: Item) -> Bool {
  spot == Item { ..was, x: spot.x, y: spot.y, heading: spot.heading }
    and (spot.heading == was.heading or spot.heading.runs_left_right != was.heading.runs_left_right)
}

fn place_for(shop: Shop, item: Item, feed: Heading, keep_clear: [Block]) -> Item? {
  claim if result is some(spot) {
    is_rolled_from(spot, item) and is_free(shop, spot, keep_clear)
  }

  // It's only left without a place if there's none, and only turned if there's none as it faces.
  claim every spot: Item {
    if is_rolled_from(spot, item) and is_free(shop, spot, keep_clear) {
      result is some(found) and (spot.heading != item.heading or found.heading == item.heading)
    }
  }

  // It faces as it did and is by a wall, if there's any such place.
  claim is_best(Move { from: item, to: result }, shop, shop, feed, keep_clear)

  // The two ways of turning differ in where a machine's head ends up.
  clockwise = item.heading.turned()
  pushed_aside(shop, item, feed, keep_clear)
    else (pushed_aside(shop, shop.facing(item, clockwise), feed, keep_clear)
      else pushed_aside(shop, shop.facing(item, clockwise.turned().turned()), feed, keep_clear))
}

// Whether these moves are all that's changed, and each has left its thing in a free place.
spec fn is_made(moves: [Move], before: Shop, after: Shop) -> Bool {
  after.garage == before.garage
    and after.standing_room == before.standing_room
    and every item in before.items {
      after.items.has(item) or moves.any(move => move.from == item)
    }
    and every item in after.items {
      moves.any(move => move.to == item)
        or (before.items.has(item) and moves.all(move => move.from.id != item.id))
    }
    and every move in moves { move.is_done_in(after) }
}

// Whether all that's in a plan has stayed as it was, but for a machine and the things in `moves`.
spec fn leaves_the_rest(moves: [Move], machine: Item, before: Shop, after: Shop) -> Bool {
  every item in before.items {
    item.id == machine.id or after.items.has(item) or moves.any(move => move.from == item)
  }
}

spec fn is_in_place(item: Item, shop: Shop) -> Bool {
  shop.items.has(item) and shop.has_room_for(item)
}

spec fn Move.is_done_in(self, shop: Shop) -> Bool {
  if @to is some(spot) { is_rolled_from(spot, @from) and is_in_place(spot, shop) }
}

spec fn Move.is_allowed(self, shop: Shop) -> Bool {
  shop.items.has(@from)
    and if @to is some(spot) { is_rolled_from(spot, @from) and shop.has_room_for(spot) }
}

spec fn Move.leads(self, before: Shop, after: Shop) -> Bool {
  after.garage == before.garage
    and after.standing_room == before.standing_room
    and (if @to is some(spot) { after.items.has(spot) })
    and before.items.all(item => item.id == @from.id or after.items.has(item))
    and after.items.all(item => @to == item or (before.items.has(item) and item.id != @from.id))
}

fn Move.make(self, edit shop: Shop) {
  proved require @is_allowed(shop)
  claim @leads(old shop, shop)

  if @to is some(spot) { shop.put(spot) } else { shop.remove(@from.id) }
}

// Where to tell someone to put a machine that's rolled out. It's rounded in the garage without the
// blockers, since the figures have to work wherever those are really put.
pub fn Parking.spot_to_measure(self, units: Units) -> Item? {
  if @rolled_out_from is none { return none }
  var cleared = copy @after
  for move in @moves { cleared.remove(move.from.id) }

  rounded_spot(cleared, @run.machine, @run.board, units)
}

// The machine's own move, if it has one, and then its blockers'.
pub fn Parking.all_moves(self) -> List<Move> {
  from = @rolled_out_from else return @moves
  [Move { from, to: @run.machine }] + @moves
}

// The garage while things are some of the way to their parking places. They turn as they set off.
pub fn Parking.part_way(self, percent: Int) -> Shop {
  claim if percent >= 100 { result == @after }

  var shop = copy @after
  if percent >= 100 { return shop }
  for Move { from, to } in @all_moves() {
    spot = to else continue
    start = shop.facing(from, spot.heading)
    (dx, dy) = ((spot.x - start.x) * percent / 100, (spot.y - start.y) * percent / 100)
    shop.put(shop.moved(start, start.x + dx, start.y + dy))
  }

  shop
}
