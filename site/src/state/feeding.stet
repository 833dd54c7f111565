// The sample board as it slides through the machine that's being watched, and what's rolled out
// or aside for it. None of this changes the plan.
import ../rules/geometry { Block }
import ../rules/item { Item }
import ../rules/parking { Parking }
import ../rules/run { Run }
import ../rules/travel { Travel }
import ./checks
import ./settings
import ./working_spots
import ./workshop

// Things are rolled aside first, and then the board slides.
const rolling_ms = 600.0
const sliding_ms = 1800.0
const total_ms = rolling_ms + sliding_ms

// This stays at the end, so a board that's at rest follows any change to the plan.
var elapsed_ms = 0.0
var replays = 0

pub var parking: Parking? = none
pub live moves = @parking?.all_moves() else []

// `contact` is where the board has met something, as a block with no length.
pub data Scene { run: Run, travel: Travel, board: Block, contact: Block? }

live machine_id = checks.watched?.machine.id
live rolled_percent = (100.0 * @elapsed_ms / rolling_ms).to_int_clamped(0, 100)

// The garage as the drawings show it.
pub live stage = @parking?.part_way(@rolled_percent) else workshop.shop

// The machine that's rolled out, as far as it has got.
live rolled_out: Item? = if @parking?.rolled_out_from is some(machine) {
  @stage.item(machine.id)
} else {
  none
}

pub live run = checks.watched.map(it => Run(@stage, @rolled_out else it.machine, it.board))

// The checks whose lanes are marked on the floor. A machine that's rolled out takes its lane along.
pub live marked_runs = checks.runs.map(parked => {
  if @rolled_out?.id == parked.machine.id and @run is some(rolled) { rolled } else { parked }
})

live travel = @run.map(it => Travel(it))

pub live scene: Scene? = scene_at((@elapsed_ms - rolling_ms) / sliding_ms)

fn scene_at(share: F64) -> Scene? {
  (fed_run, way) = (try @run, try @travel)
  (lane, length) = (fed_run.lane, fed_run.board.length)
  fed = (F64(way.distance) * share).to_int_clamped(0, way.distance)
  contact = if fed == way.distance { way.contact(length) } else { none }
  Scene {
    run: fed_run,
    travel: way,
    board: lane.board_at(length, fed),
    contact: contact.map(at => lane.stretch(at, at)),
  }
}

pub fn replay() { @replays += 1 }

pub table Roll | label: Str {
  aside        | "Roll aside"
  out          | "Roll out"
  back         | "Roll back"
}

// What can be done next for the watched machine.
pub live offered_roll: Roll? = if @parking is not none {
  :back
} else if working_spots.spot is not none {
  :out
} else if checks.watched?.verdict() is some(:roll_aside(_)) {
  :aside
} else {
  none
}

// The board may have changed since the offer was made. So unless that was to roll back, this waits
// for any search, and then rolls whatever the present board needs.
pub action roll(offered: Roll) {
  restart if running

  if offered == :back { return roll_back() }
  await until not working_spots.is_spot_awaited
  watched = checks.watched else return
  if working_spots.spot is some(spot) {
    show(Parking.rolled_out(workshop.shop, watched.machine, spot, watched.board))
  } else if watched.verdict() is :roll_aside(_) {
    show(Parking(workshop.shop, watched.machine, watched.board))
  }
}

fn show(rolled: Parking) {
  @parking = rolled
  @elapsed_ms = 0.0
  replay()
}

fn roll_back() { @parking = none }

// The parking places were found for one board in one layout.
task roll_back_at_any_change {
  restart on workshop.shop, settings.board, @machine_id

  roll_back()
}

task play {
  restart on @machine_id, @replays

  @elapsed_ms = if Window.matches_media("(prefers-reduced-motion: reduce)") {
    total_ms
  } else {
    0.0
  }

  start = await Window.next_frame()
  while @elapsed_ms < total_ms {
    now = await Window.next_frame()
    @elapsed_ms = min(now - start, total_ms)
  }
}
