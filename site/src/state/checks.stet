// The check of every machine, and which one the page is looking at.
import ../rules/run { Run }
import ../rules/sharing { Sharing }
import ./settings
import ./workshop

const hue_count = 7

var watched_id: Int? = none

pub live runs = workshop.shop.machines().map(machine => Run(workshop.shop, machine, settings.board))
pub live sharing = Sharing(@runs)

// The first machine stands in if none has been chosen, or if the chosen one has been removed.
pub live watched: Run? = @runs.first_where(run => run.machine.id == @watched_id) else @runs.first()

pub fn watch(id: Int) { @watched_id = id }

pub fn is_watched(id: Int) -> Bool { @watched?.machine.id == id }

// A machine has the same color on the plan as in the report.
pub fn hue_of(id: Int) -> Int? {
  try @runs.find_where(run => run.machine.id == id) % hue_count
}
