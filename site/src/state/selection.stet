// The thing that has been picked on the plan, and the pointer that's holding it.
import browser
import ../rules/item { Heading }
import ../rules/moving { Drag, Thing }
import ./checks
import ./feeding
import ./settings
import ./workshop

// A press that wanders by less than this many pixels is still a click.
const click_slack = 4.0

// How far from its place in the plan a thing is drawn, and which way it faces if it's drawn turned.
data Roll { dx: Int = 0, dy: Int = 0, turned_to: Heading? = none }

// `rolled` is how the thing was drawn when it was pressed.
data Grip { thing: Thing, rolled: Roll, pointer: Int, x: F64, y: F64, ticks_per_pixel: F64 }

pub table Tab  | label: Str {
  results      | "Results"
  measurements | "Edit"
  garage       | "Garage"
}

var grip: Grip? = none

pub var picked: Thing? = none
pub var tab = Tab.results

pub live is_holding = @grip is not none
pub live item = if @picked is some(:item(id)) { workshop.saved.item(id) } else { none }
pub live door = if @picked is some(:door(id)) { workshop.saved.door(id) } else { none }

pub fn pick(thing: Thing?) {
  @picked = thing
  if @item is some(machine) and machine.is_machine() { checks.watch(machine.id) }
}

pub fn open(thing: Thing) {
  pick(thing)
  @tab = :measurements
}

// A finger doesn't take the focus from a field as a mouse does, and what's been typed is lost if
// the field goes while it has the focus. So a press on a drawing ends the typing before it picks.
pub action pick_by_pointer(thing: Thing?) {
  queue if running

  if end_typing() { await next_draw() }
  pick(thing)
}

// Returns whether a field had the focus.
pub fn end_typing() -> ignorable Bool {
  field = document.query_selector("input:focus") else return false
  field.blur()
  true
}

pub fn show_tab(chosen: Tab) { @tab = chosen }

pub fn grab(thing: Thing, event: PointerEvent, ticks_per_pixel: F64) {
  let_go()
  rolled = roll_of(thing) else Roll {}
  @grip = Grip {
    thing,
    rolled,
    pointer: event.id,
    x: event.client_x,
    y: event.client_y,
    ticks_per_pixel,
  }

  pick_by_pointer(thing)
}

fn roll_of(thing: Thing) -> Roll? {
  :item(id) = thing else return none
  (drawn, planned) = (try feeding.stage.item(id), try workshop.saved.item(id))
  turned_to = if drawn.heading == planned.heading { none } else { drawn.heading }
  Roll { dx: drawn.x - planned.x, dy: drawn.y - planned.y, turned_to }
}

pub fn follow(event: PointerEvent) {
  held = @grip else return
  if held.pointer != event.id { return }
  (dx, dy) = (event.client_x - held.x, event.client_y - held.y)
  if workshop.drag is none and max(dx.abs(), dy.abs()) < click_slack { return }
  workshop.show_drag(Drag {
    thing: held.thing,
    dx: held.rolled.dx + held.ticks(dx),
    dy: held.rolled.dy + held.ticks(dy),
    units: settings.units,
    turned_to: held.rolled.turned_to,
  })
}

fn Grip.ticks(self, pixels: F64) -> Int {
  (pixels * @ticks_per_pixel).to_int_clamped(-1 << 30, 1 << 30)
}

// A click opens the thing's measurements. A drag leaves the panel alone, so results can be watched.
pub fn release(event: PointerEvent) {
  held = @grip else return
  if held.pointer != event.id { return }
  if workshop.drag is none { open(held.thing) } else { workshop.drop() }
  @grip = none
}

// Ends a drag without moving anything.
pub fn let_go() {
  @grip = none
  workshop.show_drag(none)
}

pub fn cancel() {
  if workshop.drag is none { pick(none) }
  let_go()
}

// Moves a thing by some steps of the grid, for the arrow keys.
pub fn nudge(thing: Thing, across: Int, down: Int) {
  (dx, dy) = (across * settings.units.step, down * settings.units.step)
  workshop.change(shop => shop = Drag { thing, dx, dy, units: settings.units }.applied_to(shop))
}

// A piece doesn't hear its pointer being let go in another window, or once the piece has gone from
// the page. Nor does it hear a second finger land elsewhere, which calls the drag off.
task let_go_if_unheard {
  run while @is_holding

  window.on_pointerdown(_ => let_go(), capture: true)
  await Window.wait_for(["blur", "pointerup", "pointercancel"])
  let_go()
}
