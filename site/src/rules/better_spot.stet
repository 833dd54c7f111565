// Looks for somewhere to put a machine so that the sample board goes through. A quick search
// proposes spots, and the full check decides.
import ./geometry { Block }
import ./item { Heading, Item }
import ./lane { Board, Lane }
import ./length { Units, foot }
import ./placing { is_free, stops, walkways }
import ./run { Run }
import ./shop { Shop }
import ./travel { solids }

// The search's grid has this many positions each way at most, so it can miss a narrow spot.
const most_positions = 48

// A machine is only turned round if that saves moving it this far.
const turning_cost = 3 * foot

spec fn is_same_but_for_place(was: Item, now: Item) -> Bool {
  now == Item { ..was, x: now.x, y: now.y, heading: now.heading, stands_left: now.stands_left }
}

// The machine is only moved or turned, and nothing else changes.
spec fn is_only_moved(shop: Shop, better: Shop, id: Int) -> Bool {
  better.garage == shop.garage
    and better.standing_room == shop.standing_room
    and better.items.size == shop.items.size
    and every i, was in shop.items {
      if was.id == id {
        is_same_but_for_place(was, better.items[i])
      } else {
        better.items[i] == was
      }
    }
}

// It's inside the garage, it isn't in anything or in a doorway, and the board goes through it.
spec fn is_well_placed(shop: Shop, better: Shop, id: Int, board: Board) -> Bool {
  any item in better.items {
    item.id == id
      and better.has_room_for(item)
      and walkways(shop).all(walkway => not item.overlaps(walkway))
      and Run(better, item, board).verdict() is :fits
  }
}

// No other machine loses any of the board's length, whether or not things are rolled aside for it.
spec fn costs_others_nothing(shop: Shop, better: Shop, id: Int, board: Board) -> Bool {
  every other in shop.items {
    if other.id != id and other.is_machine() {
      Run(better, other, board).longest() >= min(board.length, Run(shop, other, board).longest())
        and Run(better, other, board).longest_after_rolling()
          >= min(board.length, Run(shop, other, board).longest_after_rolling())
    }
  }
}

// The plan with the machine moved to the nearest spot that was found.
pub fn with_better_spot(shop: Shop, id: Int, board: Board, units: Units) -> Shop? {
  claim if result is some(better) { is_only_moved(shop, better, id) }
  claim if result is some(better) { is_well_placed(shop, better, id, board) }
  claim if result is some(better) { costs_others_nothing(shop, better, id, board) }

  // It only says that there's no spot when there's none.
  claim if result is none {
    every better: Shop {
      not (is_only_moved(shop, better, id)
        and is_well_placed(shop, better, id, board)
        and costs_others_nothing(shop, better, id, board))
    }
  }

  machine = try shop.item(id)
  run = Run(shop, machine, board)
  if run.is_too_wide() { return none }
  (obstacles, doorways) = (solids(run), walkways(shop))
  neighbors = shop.machines().filter(other => other.id != id).map(other => Run(shop, other, board))
  in_use = neighbors.flat_map(space_in_use)

  for spot in spots_nearest_first(shop, machine, board, obstacles, units) {
    lane = Lane(spot, board, shop.standing_room)
    if obstacles.any(block => lane.limit(block) < board.length) { continue }
    if not is_free(shop, spot, doorways) or in_use.any(block => spot.overlaps(block)) { continue }

    var moved = copy shop
    moved.put(spot)

    // This is the item that the second claim is about.
    prove moved.items.has(spot) and moved.has_room_for(spot)
    if is_improvement(shop, moved, id, board) { return moved }
  }

  none
}

// The board now goes through the machine that moved, and no other machine has lost any of the
// board's length, whether or not things are rolled aside for it.
fn is_improvement(before: Shop, after: Shop, id: Int, board: Board) -> Bool {
  after.items.all(item => {
    if item.id == id { return Run(after, item, board).verdict() is :fits }
    not item.is_machine() or is_no_worse(Run(before, item, board), Run(after, item, board))
  })
}

fn is_no_worse(before: Run, after: Run) -> Bool {
  wanted = before.board.length
  after.longest() >= min(wanted, before.longest())
    and after.longest_after_rolling() >= min(wanted, before.longest_after_rolling())
}

fn space_in_use(run: Run) -> List<Block> {
  length = min(run.board.length, run.longest())
  if length == 0 { [] } else { [run.lane.path(length), run.lane.standing_room] }
}

fn spots_nearest_first(
  shop: Shop,
  machine: Item,
  board: Board,
  obstacles: [Block],
  units: Units,
) -> List<Item> {
  claim every spot in result { is_same_but_for_place(machine, spot) }

  var poses = List<Item>(), spots = List<(Int, Size, Int, Int)>()
  for heading in Heading.all {
    for stands_left in [true, false] {
      poses.push(Item { ..shop.facing(machine, heading), stands_left })
    }
  }

  for i, pose in poses {
    turns = (if pose.heading == machine.heading { 0 } else { 1 })
      + (if pose.stands_left == machine.stands_left { 0 } else { 1 })
    (x_shifts, y_shifts) = snug_shifts(Lane(pose, board, shop.standing_room), board, obstacles)
    ys = positions(pose.y, shop.garage.depth - pose.size_y(), y_shifts, units)
    for x in positions(pose.x, shop.garage.width - pose.size_x(), x_shifts, units) {
      for y in ys {
        spots.push(((x - pose.x).abs() + (y - pose.y).abs() + turns * turning_cost, i, x, y))
      }
    }
  }

  spots.sorted_by(spot => spot.0).map(((_, i, x, y)) => shop.moved(poses[i], x, y))
}

// How far a lane could slide along itself, in x or else in y, for an end of the board's path to
// touch something. Length is what a garage is short of, so a grid alone often steps over the only
// spot.
fn snug_shifts(lane: Lane, board: Board, obstacles: [Block]) -> (List<Int>, List<Int>) {
  path = lane.path(board.length)
  in_reach = obstacles.filter(block => block.z.overlaps(path.z))
  if lane.heading.is_level {
    (stops(path.x, in_reach.map(block => block.x)).map(x => x - path.x.low), [])
  } else {
    ([], stops(path.y, in_reach.map(block => block.y)).map(y => y - path.y.low))
  }
}

// Where it is now, against the far wall, evenly spaced between the walls, and at each shift.
fn positions(current: Int, last: Int, shifts: [Int], units: Units) -> List<Int> {
  step = max(1, last.ceil_div(most_positions * units.step)) * units.step
  [current, last]
    + List.filled_by(max(0, last.ceil_div(step)), i => i * step)
    + shifts.map(shift => current + shift).filter(at => 0 <= at <= last)
}
