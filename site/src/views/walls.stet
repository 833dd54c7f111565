// The garage's floor, walls and doors, as seen from above.
import ../rules/garage { Door, Garage, wall_thickness }
import ../rules/geometry { Block, Span, span }
import ../rules/length { foot, inch, meter }
import ../state/settings
import ./drawing { Footprint, Rect, drawn }

pub view Floor(garage: Garage) {
  inside = garage.inside()
  square = drawn(if settings.units == :imperial { foot } else { meter / 2 })

  <pattern id="grid" width={square} height={square} patternUnits="userSpaceOnUse">
    <path class="grid" d="M{square} 0V{square}H0"/>
  </pattern>
  for door in garage.doors {
    if door.is_usable() {
      <Footprint class="outside" block={garage.passage(door, 0, door.beyond)}/>
    }
  }
  <Rect
    class="walls"
    across={inside.x.grown(wall_thickness)}
    down={inside.y.grown(wall_thickness)}
    rx="1.5"
  />
  <Footprint class="floor" block={inside}/>
  <Footprint id="floor" block={inside} fill="url(#grid)"/>
}

pub fn doorway(garage: Garage, door: Door) -> Block { garage.passage(door, 0, wall_thickness) }

pub table state_of(is_open: Bool, allows_boards: Bool) -> Str {
  _     | false => "no boards"
  true  | true  => "open"
  false | true  => "shut"
}

pub view Doorway(garage: Garage, door: Door) {
  <g class="doorway" class.open={door.is_open} class.forbidden={not door.allows_boards}>
    <Footprint class="gap" block={doorway(garage, door)}/>
    <Footprint class="leaf" block={garage.passage(door, inch, wall_thickness - inch)}/>
  </g>
}
