// The thing that has been picked on the plan.
import ../rules/moving { Thing }
import ./checks
import ./side_tabs
import ./typing
import ./workshop

pub var picked: Thing? = none

pub live item = if @picked is some(:item(id)) { workshop.saved.item(id) } else { none }
pub live door = if @picked is some(:door(id)) { workshop.saved.door(id) } else { none }

pub fn pick(thing: Thing?) {
  @picked = thing
  if @item is some(machine) and machine.is_machine() { checks.watch(machine.id) }
}

pub fn open(thing: Thing) {
  pick(thing)
  side_tabs.show(:measurements)
}

// Picking replaces the form, so what's been typed there is taken first.
pub action pick_by_pointer(thing: Thing?) {
  queue if running

  if typing.end() { await next_draw() }
  pick(thing)
}
