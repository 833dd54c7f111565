// What the page's figures mean, from a plan's measurements alone. Nothing here is built into the
// page. It joins up the claims about blocks, lanes and barriers, so that no helper which the code
// shares with a claim can be wrong unnoticed.
import ./garage { is_near }
import ./geometry { Block, Point }
import ./item { Item }
import ./lane { Board, BoardLength, is_in_path, is_standing_at }
import ./rolling_out { can_be_searched, is_working_spot, works_at }
import ./run { Run }
import ./shop { Shop }

// A board of any length, with the sample's width and thickness, that's sent through a machine.
pub data Trial { shop: Shop, machine: Item, board: Board, length: BoardLength }

// Whether the sliding board or its operator needs a point.
spec fn Trial.needs(self, point: Point) -> Bool {
  is_in_path(@machine, @board, @length, point)
    or is_standing_at(@machine, @board, @shop.standing_room, point)
}

spec fn Trial.meets(self, item: Item) -> Bool {
  item.id != @machine.id and any point: Point { @needs(point) and item.fills(point) }
}

// Whether the board would go through if the machine were alone in the garage.
spec fn Trial.fits_garage(self) -> Bool {
  @board.width <= @machine.widest_board and every point: Point {
    if @needs(point) { @shop.garage.has_space_at(point) }
  }
}

spec fn Trial.is_checked_by(self, run: Run) -> Bool {
  Run(@shop, @machine, @board) returns _ and run == Run(@shop, @machine, @board)
}

pub proof fn longest_is_true(trial: Trial, run: Run) {
  require trial.is_checked_by(run) and run.longest() returns _

  claim (trial.length <= run.longest())
    == (trial.fits_garage() and not trial.shop.items.any(item => trial.meets(item)))

  walls_are_true(trial, run)
  blockers_are_true(trial, run)
}

pub proof fn longest_after_rolling_is_true(trial: Trial, run: Run) {
  require trial.is_checked_by(run) and run.longest_after_rolling() returns _

  claim (trial.length <= run.longest_after_rolling())
    == (trial.fits_garage()
      and trial.shop.items.all(item => item.has_wheels or not trial.meets(item)))

  walls_are_true(trial, run)
  blockers_are_true(trial, run)
}

pub proof fn list_to_move_is_true(trial: Trial, run: Run, item: Item) {
  require trial.is_checked_by(run) and run.to_move(trial.length) returns _

  claim run.to_move(trial.length).has(item)
    == (trial.shop.items.has(item) and item.has_wheels and trial.meets(item))

  blockers_are_true(trial, run)
}

// The trial's machine is at a spot that it has been rolled to from where it's `parked`.
pub proof fn working_spot_is_true(trial: Trial, run: Run, parked: Item) {
  require trial.is_checked_by(run) and can_be_searched(trial.shop)

  claim works_at(trial.shop, parked, trial.machine, trial.board, trial.length)
    == (is_working_spot(trial.shop, parked, trial.machine)
      and trial.fits_garage()
      and trial.shop.items.all(item => item.has_wheels or not trial.meets(item)))

  walls_are_true(trial, run)
  blockers_are_true(trial, run)
}

proof fn blockers_are_true(trial: Trial, run: Run) {
  require trial.is_checked_by(run)

  claim every item in run.others { run.is_blocked_by(item, trial.length) == trial.meets(item) }

  prove every item in run.others { run.is_blocked_by(item, trial.length) == trial.meets(item) } by {
    prove run.is_blocked_by(item, trial.length)
      == (item.overlaps(run.lane.path(trial.length)) or item.overlaps(run.lane.standing_room))
  }
}

proof fn walls_are_true(trial: Trial, run: Run) {
  require trial.is_checked_by(run)

  spec is_walled = run.barriers.any(barrier => run.lane.is_blocked_by(barrier.block, trial.length))
  claim trial.fits_garage() == (not run.is_too_wide() and not is_walled)

  spec path = run.lane.path(trial.length)
  spec stand = run.lane.standing_room
  prove every point: Point {
    if trial.needs(point) { is_near(point) }
  }

  prove every point: Point { trial.needs(point) == (path.has(point) or stand.has(point)) }
  prove every barrier in run.barriers {
    if run.lane.is_blocked_by(barrier.block, trial.length) { not trial.fits_garage() }
  } by {
    spec point =
      barrier.block.common(if barrier.block.overlaps(path) { path } else { stand }).corner()
    prove trial.needs(point) and barrier.block.has(point)
    prove not trial.shop.garage.has_space_at(point)
  }
}
