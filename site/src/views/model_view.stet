// The garage in 3D, which can be turned round.
import extra/gestures
import ../model/camera { Camera }
import ../model/figures { Figure, furniture, in_drawing_order, wall_height, walls, work }
import ../rules/garage { Garage }
import ../rules/geometry { Block, span }
import ../rules/item { Item }
import ../rules/length { inch }
import ../rules/sharing { usable_length }
import ../state/checks
import ../state/feeding
import ../state/selection
import ../state/typing
import ./drawing { drawn }
import ./labels { MachineTag }
import ./plank { Blocking, Bump, blocking }

var degrees = 24

live eye = Camera(@degrees)
live fixtures = furniture(feeding.stage.items) + walls(feeding.stage.garage, @eye)

live drawn_figures = in_drawing_order(
  @fixtures + (feeding.scene.map(scene => work(scene.run, scene.board)) else []),
  @eye,
)

pub view ModelView() {
  var pointers = gestures.Pointers.new()
  var pressed_id: Int? = none

  fn turn(event: PointerEvent) {
    motion = @pointers.move(event) else return
    @degrees =
      (@degrees - (motion.dx / 2.0).round().to_int_clamped(-360, 360) + 180).floor_mod(360) - 180
  }

  fn lift(event: PointerEvent) {
    if @pointers.lift(event) and @pressed_id is some(id) { selection.open(:item(id)) }
    @pressed_id = none
  }

  garage = feeding.stage.garage
  (left, top, width, height) = frame(garage)

  <svg
    id="model"
    role="img"
    aria-label="The garage in 3D"
    viewBox="{left} {top} {width} {height}"
    data-hue={checks.watched.map(run => checks.hue_of(run.machine.id)) else none}
    on.pointerdown={
      typing.end()
      @pointers.press(event)
    }
    on.pointermove={turn(event)}
    on.pointerup={lift(event)}
    on.pointercancel={
      @pointers.cancel(event)
      @pressed_id = none
    }
  >
    <Ground garage={garage}/>
    for i, figure in @drawn_figures key i {
      <Solid figure={figure} on.pointerdown={@pressed_id = figure.owner?.id}/>
    }
    for machine in feeding.stage.machines() {
      <FloatingTag machine={machine} text_size={max(width / 70.0, height / 42.0)}/>
    }
    if feeding.scene?.contact is some(contact) {
      (x, y) = @eye.project(contact.x.middle(), contact.y.middle(), contact.z.middle())
      <Bump x={x} y={y}/>
    }
  </svg>
  <label class="turner">
    "Turn"
    <input type="range" aria-label="Turn the model" min="-180" max="180" value={edit @degrees}/>
  </label>
}

// The frame holds the garage however it's turned, so the model doesn't change size as it goes
// round.
fn frame(garage: Garage) -> (F64, F64, F64, F64) {
  (x, y) = @eye.project(garage.width / 2, garage.depth / 2, wall_height / 2)
  diagonal = drawn(garage.width).hypot(drawn(garage.depth))
  (width, height) = (diagonal * 1.1, diagonal * 0.59 + drawn(wall_height) * 0.81)
  (x - width / 2.0, y - height / 2.0, width, height)
}

view Ground(garage: Garage) {
  for door in garage.doors {
    if door.is_usable() {
      <Patch class="outside" block={garage.passage(door, 0, door.beyond)}/>
    }
  }
  <Patch class="floor" block={garage.inside()}/>
  for item in feeding.stage.items { <Patch class="shadow" block={item.body()}/> }
  for run in feeding.marked_runs key run.machine.id {
    <g
      class="marking"
      class.watched={checks.is_watched(run.machine.id)}
      data-hue={checks.hue_of(run.machine.id)}
    >
      <Patch block={run.lane.path(usable_length(run))}/>
      <Patch block={run.lane.standing_room}/>
    </g>
  }
}

view Patch(block: Block, ...polygon) {
  <polygon points={top_of(Block { ..block, z: span(0, 0) })} .../>
}

view Solid(figure: Figure, ...g) {
  Block { x, y, z } = figure.shape.block
  (sees_right, sees_bottom) = @eye.sides()
  (near_x, near_y) =
    (if sees_right { x.high } else { x.low }, if sees_bottom { y.high } else { y.low })
  <g
    class="solid"
    class.machine={figure.owner?.is_machine() else false}
    class.hung={(figure.owner?.off_floor else 0) > 0}
    data-kind={figure.owner?.kind.name}
    data-paint={figure.shape.paint.name}
    data-blocking={blocking_now(figure.owner)}
    ...
  >
    <polygon
      class="end"
      points={outline([
        (near_x, y.low, z.low),
        (near_x, y.high, z.low),
        (near_x, y.high, z.high),
        (near_x, y.low, z.high),
      ])}
    />
    <polygon
      class="side"
      points={outline([
        (x.low, near_y, z.low),
        (x.high, near_y, z.low),
        (x.high, near_y, z.high),
        (x.low, near_y, z.high),
      ])}
    />
    <polygon class="top" points={top_of(figure.shape.block)}/>
  </g>
}

fn blocking_now(owner: Item?) -> Blocking? { blocking(try feeding.scene?.run, try owner) }

fn top_of(block: Block) -> Text {
  Block { x, y, z } = block
  outline([
    (x.low, y.low, z.high),
    (x.high, y.low, z.high),
    (x.high, y.high, z.high),
    (x.low, y.high, z.high),
  ])
}

fn outline(corners: [(Int, Int, Int)]) -> Text {
  corners
    .map(((x, y, z)) => {
      (across, down) = @eye.project(x, y, z)
      "{across.to_fixed(2)},{down.to_fixed(2)}"
    })
    .join(" ")
}

view FloatingTag(machine: Item, text_size: F64) {
  body = machine.body()
  (x, y) = @eye.project(
    body.x.middle(),
    body.y.middle(),
    max(machine.head().z.high + 14 * inch, body.z.high + 22 * inch),
  )

  <g transform="translate({x} {y})"><MachineTag machine={machine} text_size={text_size}/></g>
}
