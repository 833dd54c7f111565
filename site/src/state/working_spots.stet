// What the machines with wheels could do if they were rolled out. The search is too slow for a
// frame, so it's done in a worker, and not until a drag is dropped. An answer is kept with its
// question, and is only given out while that's still the question, so none is ever out of date.
import worker
import ../rules/item { Item }
import ../rules/lane { Board, Room, shortest_sample }
import ../rules/length { Units }
import ../rules/rolling_out {
  gain_from_rolling_out, longest_rolled_out, needs_rolling_out, working_spot,
}
import ../rules/run { Run }
import ../rules/shop { Shop }
import ./checks
import ./dragging
import ./settings
import ./workshop

// `longest` has the longest board of each machine that has wheels, by its id.
data Lengths { shop: Shop, section: Board, longest: Map<Int, Room> }

var lengths: Lengths? = none

// The sample's own length makes no difference to them, so they stay while other lengths are tried.
live section = Board { ..settings.board, length: shortest_sample }

live longest: Map<Int, Room> = if @lengths is some(found)
    and found.shop == workshop.shop
    and found.section == @section {
  found.longest
} else {
  Map()
}

pub fn is_awaited(run: Run) -> Bool { run.machine.has_wheels and not @longest.has(run.machine.id) }

// The length to show for a machine when it's rolled out, if that's known and is worth it.
pub fn gain(run: Run) -> Room? {
  gain_from_rolling_out(run, try @longest.get(run.machine.id), settings.units)
}

pub fn must_roll_out(run: Run) -> Bool {
  @longest.get(run.machine.id) is some(length) and needs_rolling_out(run, length)
}

// If no worker can be loaded, as when the network has gone, the page does the work itself.
task find_lengths {
  restart on workshop.saved, @section

  (shop, board) = (copy workshop.saved, @section)
  if shop.machines().any(machine => machine.has_wheels) {
    @lengths = await worker.run(() => lengths_in(shop, board)) else lengths_in(shop, board)
  }
}

fn lengths_in(shop: Shop, board: Board) -> Lengths {
  machines = shop.machines().filter(machine => machine.has_wheels)
  Lengths {
    shop,
    section: board,
    longest: Map.of(machines, machine => (machine.id, longest_rolled_out(shop, machine, board))),
  }
}

data Question { shop: Shop, machine: Item, board: Board, units: Units }

var answer: (Question, Item?)? = none

live question: Question? = if dragging.drag is none
    and checks.watched is some(run)
    and may_need_spot(run) {
  Question { shop: workshop.shop, machine: run.machine, board: run.board, units: settings.units }
} else {
  none
}

fn may_need_spot(run: Run) -> Bool { run.machine.has_wheels and run.verdict() is :stopped }

// Where to roll the watched machine for the sample. It waits for the report, so that the two agree.
pub live spot: Item? = if @answer is some((asked, found))
    and asked == @question
    and @is_spot_offered {
  found
} else {
  none
}

live is_spot_offered = checks.watched is some(run) and must_roll_out(run)

pub live is_spot_awaited =
  @question is some(asked) and (@answer?.0 != asked or not @longest.has(asked.machine.id))

task find_spot {
  restart on @question

  asked = copy @question else return
  @answer = await worker.run(() => answer_to(asked)) else answer_to(asked)
}

fn answer_to(asked: Question) -> (Question, Item?) {
  (asked, working_spot(asked.shop, asked.machine, asked.board, asked.units))
}
