// The sample board as it slides through the machine that's being watched.
import ../rules/geometry { Block }
import ../rules/run { Run }
import ../rules/travel { Travel }
import ./checks

const pause_ms = 350.0
const slide_ms = 1800.0

// This goes from 0 to 1. It stays at 1, so a board that's at rest follows any change to the plan.
var progress = 0.0
var replays = 0

// What the drawings show. `contact` is where the board has met something, as a block with no
// length.
pub data Scene { run: Run, travel: Travel, board: Block, contact: Block? }

live machine_id = checks.watched?.machine.id
live travel = checks.watched.map(run => Travel(run))

pub live scene: Scene? = scene_at(@progress)

fn scene_at(share: F64) -> Scene? {
  (run, way) = (try checks.watched, try @travel)
  fed = (F64(way.distance) * share).to_int_clamped(0, way.distance)
  contact = if fed == way.distance { way.contact(run.board.length) } else { none }
  Scene {
    run,
    travel: way,
    board: run.lane.board_at(run.board.length, fed),
    contact: contact.map(at => run.lane.stretch(at, at)),
  }
}

pub fn replay() { @replays += 1 }

task slide {
  restart on @machine_id, @replays

  @progress = if Window.matches_media("(prefers-reduced-motion: reduce)") { 1.0 } else { 0.0 }
  start = await Window.next_frame()
  while @progress < 1.0 {
    now = await Window.next_frame()
    @progress = ((now - start - pause_ms) / slide_ms).clamp(0.0, 1.0)
  }
}
