// The check of one machine: its longest board, and what has to be rolled aside for a longer one.
import ./garage { Barrier }
import ./item { Item }
import ./lane { Board, BoardLength, Lane, Room, endless }
import ./shop { Shop, has_distinct_ids, has_distinct_names }

// A machine's lane, with everything that could be in it.
pub type Run {
  pub readonly machine: Item,
  pub readonly board: Board,
  pub readonly lane: Lane,
  pub readonly others: List<Item>,
  pub readonly barriers: List<Barrier>,
}
  claim has_distinct_ids(@others)
  claim has_distinct_names(@others)
  // The operator stands beside the lane, and never in it.
  claim not @lane.side_of(@lane.standing_room).overlaps(@lane.across)

pub fn Run.new(shop: Shop, machine: Item, board: Board) -> Run {
  // Nothing is left out of the check but the machine itself.
  claim result.others == shop.items.filter(item => item.id != machine.id)
  claim result.barriers == shop.garage.barriers()
  claim result.lane == Lane(machine, board, shop.standing_room)
  claim result.machine == machine and result.board == board

  Run {
    machine,
    board,
    lane: Lane(machine, board, shop.standing_room),
    others: shop.items.filter(item => item.id != machine.id),
    barriers: shop.garage.barriers(),
  }
}

pub fn Run.is_too_wide(self) -> Bool { @board.width > @machine.widest_board }

pub fn Run.is_blocked_by(self, item: Item, length: BoardLength) -> Bool {
  @lane.is_blocked_by(item.body(), length) or @lane.is_blocked_by(item.head(), length)
}

// What it means for a board to go through, if only the things in `staying` are in the garage.
pub spec fn Run.is_clear(self, staying: [Item], length: BoardLength) -> Bool {
  not @is_too_wide()
    and not @barriers.any(barrier => @lane.is_blocked_by(barrier.block, length))
    and not staying.any(item => @is_blocked_by(item, length))
}

// The longest board that one item lets through.
pub fn Run.limit(self, item: Item) -> Room {
  claim every length: BoardLength { @is_blocked_by(item, length) == (length > result) }
  claim never panics

  min(@lane.limit(item.body()), @lane.limit(item.head()))
}

// The longest board with everything where it stands. It's 0 if no board goes through.
pub fn Run.longest(self) -> Room {
  claim every length: BoardLength { @is_clear(@others, length) == (length <= result) }

  @longest_among(@others)
}

// The longest board once everything that has wheels is out of the way.
pub fn Run.longest_after_rolling(self) -> Room {
  claim every length: BoardLength {
    @is_clear(@others.filter(item => not item.has_wheels), length) == (length <= result)
  }

  @longest_among(@others.filter(item => not item.has_wheels))
}

fn Run.longest_among(self, staying: [Item]) -> Room {
  claim every length: BoardLength { @is_clear(staying, length) == (length <= result) }

  if @is_too_wide() { return 0 }
  walls = @barriers.map(barrier => @lane.limit(barrier.block)).min() else endless
  things = staying.map(item => @limit(item)).min() else endless
  min(walls, things)
}

// The things with wheels that are in the way of a board, nearest first.
pub fn Run.to_move(self, length: BoardLength) -> List<Item> {
  claim every item in result {
    item.has_wheels and @others.has(item) and @is_blocked_by(item, length)
  }

  claim every item in @others {
    if item.has_wheels and @is_blocked_by(item, length) { result.has(item) }
  }

  claim has_distinct_ids(result)
  claim has_distinct_names(result)
  claim every i in 1..result.size { @limit(result[i - 1]) <= @limit(result[i]) }

  blockers = @others.filter(item => item.has_wheels and @is_blocked_by(item, length))
  prove has_distinct_ids(blockers)
  prove has_distinct_names(blockers)
  @nearest_first(blockers)
}

// What has to be rolled aside for the sample, if the machine is to be brought to where this run has
// it. The things in its place come first, and then the nearest.
pub fn Run.to_clear(self) -> List<Item> {
  claim every item: Item {
    result.has(item)
      == (@others.has(item)
        and item.has_wheels
        and (item.bumps(@machine) or @is_blocked_by(item, @board.length)))
  }

  claim has_distinct_ids(result)
  claim has_distinct_names(result)
  claim every i in 1..result.size { @comes_no_later(result[i - 1], result[i]) }

  blockers = @others.filter(
    item => item.has_wheels and (item.bumps(@machine) or @is_blocked_by(item, @board.length))
  )

  prove has_distinct_ids(blockers)
  prove has_distinct_names(blockers)
  @in_clearing_order(blockers)
}

spec fn Run.comes_no_later(self, first: Item, second: Item) -> Bool {
  if first.bumps(@machine) == second.bumps(@machine) {
    @limit(first) <= @limit(second)
  } else {
    first.bumps(@machine)
  }
}

fn Run.in_clearing_order(self, items: [Item]) -> List<Item> {
  claim is_permutation(result, items)
  claim every i in 1..result.size { @comes_no_later(result[i - 1], result[i]) }

  var displaced = List<Item>(), rest = List<Item>()
  for at, item in items {
    invariant is_permutation(displaced + rest, items[..at])
    invariant displaced.all(it => it.bumps(@machine)) and rest.all(it => not it.bumps(@machine))

    if item.bumps(@machine) { displaced.push(item) } else { rest.push(item) }
  }

  @nearest_first(displaced) + @nearest_first(rest)
}

fn Run.nearest_first(self, items: [Item]) -> List<Item> {
  claim is_permutation(result, items)
  claim every i in 1..result.size { @limit(result[i - 1]) <= @limit(result[i]) }

  var sorted: List<Item> = items
  sorted.sort_by(item => @limit(item))
  sorted
}

// What stops a longer board when there's nothing left to roll aside.
pub type Stop = too_wide | fixed(Item) | barrier(Barrier)

pub fn Run.stop(self) -> Stop? {
  // What's named really is in the way of a board that's one tick too long.
  spec limit = @longest_after_rolling()
  claim match result {
    some(:too_wide) => @is_too_wide()
    some(:fixed(item)) => @others.has(item) and not item.has_wheels and @limit(item) == limit
    some(:barrier(barrier)) => @barriers.has(barrier) and @lane.limit(barrier.block) == limit
    none => limit == endless
  }

  if @is_too_wide() { return :too_wide }
  longest = @longest_after_rolling()
  if @others.first_where(item => not item.has_wheels and @limit(item) == longest) is some(item) {
    return :fixed(item)
  }

  :barrier(try @barriers.first_where(barrier => @lane.limit(barrier.block) == longest))
}

pub type Verdict = fits | roll_aside(List<Item>) | stopped

// Whether the sample board goes through.
pub fn Run.verdict(self) -> Verdict {
  spec length = @board.length
  claim (result is :fits) == @is_clear(@others, length)
  claim (result is :stopped) == not @is_clear(@others.filter(item => not item.has_wheels), length)

  // Nobody is told to move something fixed, to move anything for nothing, or to move too little.
  claim if result is :roll_aside(items) {
    not items.is_empty()
      and has_distinct_ids(items)
      and has_distinct_names(items)
      and items.all(item => item.has_wheels and @others.has(item) and @is_blocked_by(item, length))
      and @is_clear(@others.filter(item => not items.has(item)), length)
  }

  if @board.length <= @longest() { return :fits }
  if @board.length > @longest_after_rolling() { return :stopped }
  :roll_aside(@to_move(@board.length))
}
