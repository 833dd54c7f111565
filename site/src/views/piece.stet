// Makes part of the plan something to pick, and to move with a pointer or the arrow keys.
import page
import ../rules/geometry { Block }
import ../rules/length { inch }
import ../rules/moving { Thing }
import ../state/dragging
import ../state/editing
import ../state/selection
import ../state/workshop
import ./drawing { Rect }

table direction_of(key: Str) -> (Int, Int)? {
  "ArrowLeft"  => (-1, 0)
  "ArrowRight" => (1, 0)
  "ArrowUp"    => (0, -1)
  "ArrowDown"  => (0, 1)
  else         => none
}

// A mouse's press stops here, or the frame around the plan would pan as well, and the empty
// `on.pointermove` captures it. The frame has to hear a finger, which may be half of a pinch. A
// finger on a piece mustn't scroll the page, and `touch-action` does nothing inside an SVG.
pub view Piece(thing: Thing, name: Str, block: Block, children: view()) {
  fn grab(event: PointerEvent) {
    if not dragging.can_grab(event) { return }
    if not event.touch { event.stop_propagation() }
    floor = page.rect("#floor") else return
    dragging.grab(thing, event, F64(workshop.saved.garage.width) / max(floor.width, 1.0))
  }

  // The focus goes along, since Tab would pick every other piece on its way to the form.
  fn open_form(event: KeyEvent) {
    event.prevent_default()
    selection.open(thing)
    Window.focus("picked-name")
  }

  fn nudge(event: KeyEvent) {
    (across, down) = direction_of(event.key) else return
    event.prevent_default()
    event.stop_propagation()
    steps = if event.shift { 6 } else { 1 }
    editing.nudge(thing, across * steps, down * steps)
  }

  <g
    class="piece"
    role="button"
    tabindex="0"
    aria-label={name}
    aria-pressed={selection.picked == thing}
    on.focus={selection.pick(thing)}
    on.pointerdown={grab(event)}
    on.pointermove={}
    on.touchmove={event.prevent_default()}
    on.keydown={if event.key is "Enter" | " " { open_form(event) } else { nudge(event) }}
  >
    children()
    <Rect class="outline" across={block.x.grown(2 * inch)} down={block.y.grown(2 * inch)} rx="2.5"/>
  </g>
}
