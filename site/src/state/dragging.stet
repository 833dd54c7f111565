// Dragging a thing on the plan, from the press until it's dropped or called off.
//
// A pinch only ever zooms. So a second finger grabs nothing (`can_grab`), and calls a drag off
// wherever it lands (`let_go_if_unheard`). Until then the plan doesn't pan (`hold_still`).
import browser
import extra/zoomable { Zoom }
import ../rules/item { Heading }
import ../rules/moving { Drag, Thing }
import ./feeding
import ./selection
import ./settings
import ./workshop

// A press that wanders by less than this many pixels is still a click.
const click_slack = 4.0

// How far from its place in the plan a thing is drawn, and which way it faces if it's drawn turned.
data Shift { dx: Int = 0, dy: Int = 0, turned_to: Heading? = none }

// `shift` is how the thing was drawn when it was pressed.
data Grip { thing: Thing, shift: Shift, pointer: Int, x: F64, y: F64, ticks_per_pixel: F64 }

var grip: Grip? = none
var zoom_at_press = Zoom()

// A drag is kept apart from the plan until it's let go, so it's one step to undo, or none if it's
// interrupted.
pub var drag: Drag? = none

// Whether a press is one that can take hold of a thing.
pub fn can_grab(event: PointerEvent) -> Bool { event.button == 0 and not is_second_finger(event) }

pub fn grab(thing: Thing, event: PointerEvent, ticks_per_pixel: F64) {
  let_go()
  @grip = Grip {
    thing,
    shift: shift_of(thing) else Shift {},
    pointer: event.id,
    x: event.client_x,
    y: event.client_y,
    ticks_per_pixel,
  }

  selection.pick_by_pointer(thing)
}

fn shift_of(thing: Thing) -> Shift? {
  :item(id) = thing else return none
  (drawn, planned) = (try feeding.stage.item(id), try workshop.saved.item(id))
  turned_to = if drawn.heading == planned.heading { none } else { drawn.heading }
  Shift { dx: drawn.x - planned.x, dy: drawn.y - planned.y, turned_to }
}

pub fn follow(event: PointerEvent) {
  held = @grip else return
  if held.pointer != event.id { return }
  (dx, dy) = (event.client_x - held.x, event.client_y - held.y)
  if @drag is none and max(dx.abs(), dy.abs()) < click_slack { return }
  @drag = Drag {
    thing: held.thing,
    dx: held.shift.dx + held.ticks(dx),
    dy: held.shift.dy + held.ticks(dy),
    units: settings.units,
    turned_to: held.shift.turned_to,
  }
}

fn Grip.ticks(self, pixels: F64) -> Int {
  (pixels * @ticks_per_pixel).to_int_clamped(-1 << 30, 1 << 30)
}

// A click opens the thing's measurements. A drag leaves the panel alone, so results can be watched.
pub fn release(event: PointerEvent) {
  held = @grip else return
  if held.pointer != event.id { return }
  if @drag.take() is some(dropped) {
    workshop.change(shop => shop = dropped.applied_to(shop))
  } else {
    selection.open(held.thing)
  }

  @grip = none
}

// Ends a drag without moving anything.
pub fn let_go() {
  @grip = none
  @drag = none
}

// A piece doesn't hear its pointer being let go in another window, or once the piece has gone from
// the page. Nor does it hear a second finger land elsewhere.
task let_go_if_unheard {
  run while @grip is not none

  window.on_pointerdown(_ => let_go(), capture: true)
  await Window.wait_for(["blur", "pointerup", "pointercancel"])
  let_go()
}

fn is_second_finger(event: PointerEvent) -> Bool {
  event.touch and browser.event_of(event.handle)?.as<browser.PointerEvent>()?.is_primary == false
}

pub fn remember_zoom(zoom: Zoom) { @zoom_at_press = zoom }

// The frame follows a finger that's on a piece, in case a second one lands. Until then the finger
// is the piece's, so whatever the frame has made of it is undone.
pub fn hold_still(event: PointerEvent, edit zoom: Zoom) {
  if event.touch and @grip is not none { zoom = @zoom_at_press }
}
