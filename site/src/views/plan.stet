// The garage from above.
import extra/zoomable { Zoom, Zoomable }
import ../rules/garage { Garage, Wall }
import ../rules/geometry { Span, span }
import ../rules/item { Item }
import ../rules/length { inch }
import ../state/dragging
import ../state/feeding
import ../state/settings
import ../state/selection
import ../state/workshop
import ./drawing { Footprint, drawn, view_box }
import ./labels { Label, Sign, laid_out }
import ./lanes { LaneOnFloor, Operator }
import ./piece { Piece }
import ./plank { BoardOnPlan, Track }
import ./shared_space { SharedPatches }
import ./symbols { Symbol }
import ./walls { Doorway, Floor, doorway }

// There's more room beside a wall with a door in it, for the boards that go out.
fn margin(garage: Garage, wall: Wall) -> Int {
  has_way_out = garage.doors.any(door => door.wall == wall and door.allows_boards)
  if has_way_out { 36 * inch } else { 17 * inch }
}

// The part of the world that's drawn, across and down.
fn extent(garage: Garage) -> (Span, Span) {
  (
    span(-margin(garage, :left), garage.width + margin(garage, :right)),
    span(-margin(garage, :top), garage.depth + margin(garage, :bottom)),
  )
}

// Small things are drawn over large ones, so that nothing can be lost under a car.
fn largest_first(items: [Item]) -> List<Item> { items.sorted_by(item => -item.length * item.width) }

pub view Plan() {
  var zoom = Zoom()

  live in_view = extent(workshop.shop.garage)
  live text_size = max(drawn(@in_view.0.size()) / 70.0, drawn(@in_view.1.size()) / 44.0)
  live labels = laid_out(@in_view.0, @in_view.1, @text_size)

  garage = workshop.shop.garage

  // A drag is followed from out here, since the frame captures a finger once that moves. It would
  // lose the finger to an element that also had an `on.pointerdown`.
  <Zoomable
    label="Floor plan"
    class="plan"
    fills
    most={4.0}
    zoom={edit @zoom}
    on.pointermove={
      dragging.hold_still(event, edit @zoom)
      dragging.follow(event)
    }
    on.pointerup={
      dragging.hold_still(event, edit @zoom)
      dragging.release(event)
    }
    on.pointercancel={dragging.let_go()}
  >
    <svg
      id="plan"
      viewBox={view_box(@in_view.0, @in_view.1)}
      on.pointerdown={dragging.remember_zoom(@zoom)}
    >
      <g on.pointerdown={selection.pick_by_pointer(none)}><Floor garage={garage}/></g>
      for door in garage.doors {
        <Piece thing={:door(door.id)} name={door.name} block={doorway(garage, door)}>
          <Doorway garage={garage} door={door}/>
          if @labels.get(:door(door.id)) is some(middle) {
            <Sign door={door} middle={middle} text_size={@text_size}/>
          }
        </Piece>
      }
      for item in largest_first(feeding.stage.items) {
        <Piece thing={:item(item.id)} name={item.name} block={item.body()}>
          <Symbol item={item}/>
        </Piece>
      }
      for run in feeding.marked_runs key run.machine.id { <LaneOnFloor run={run}/> }
      for item in feeding.stage.items {
        if not feeding.stage.collisions(item).is_empty() {
          <Footprint class="collision" block={item.body()} rx="1.2"/>
        }
      }
      <SharedPatches/>
      for move in feeding.moves key move.from.id { <Track move={move}/> }
      if feeding.scene is some(scene) {
        <BoardOnPlan scene={scene}/>
        <Operator run={scene.run}/>
      }
      for item in feeding.stage.items {
        if @labels.get(:item(item.id)) is some(middle) {
          <Label item={item} middle={middle} text_size={@text_size}/>
        }
      }
    </svg>
  </Zoomable>
}
