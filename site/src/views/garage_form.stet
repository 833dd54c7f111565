// The size of the garage, its doors, and how much room an operator needs.
import icons { Icon }
import ../rules/garage { DoorKind, smallest_room }
import ../rules/item { largest_room }
import ../rules/matching { Measure }
import ../rules/shop { least_standing_room, most_doors, most_standing_room }
import ../state/editing
import ../state/selection
import ../state/workshop
import ./length_field { LengthField }
import ./walls { state_of }

pub view GarageForm() {
  garage = workshop.saved.garage

  <section class="form">
    <div class="fields">
      <LengthField
        label="Left to right"
        length={garage.width}
        measure={Measure.between(smallest_room, largest_room)}
        on.set={workshop.change(shop => shop.resize(value, shop.garage.depth))}
      />
      <LengthField
        label="Top to bottom"
        length={garage.depth}
        measure={Measure.between(smallest_room, largest_room)}
        on.set={workshop.change(shop => shop.resize(shop.garage.width, value))}
      />
      <LengthField
        label="Standing room"
        length={workshop.saved.standing_room}
        measure={Measure.between(least_standing_room, most_standing_room)}
        on.set={workshop.change(shop => shop.standing_room = value)}
      />
    </div>
    <small class="muted">
      "Any field takes 20 ft, 8' 6\", 34 1/2 or 6.1 m. Standing room is the side of the operator’s square."
    </small>
  </section>
  <Doors/>
}

view Doors() {
  doors = workshop.saved.garage.doors

  <section>
    <h2>"Doors and windows"</h2>
    if doors.is_empty() {
      <p class="muted">"There are none, so every board has to fit between the walls."</p>
    }
    <ul class="doors">
      for door in doors {
        <li>
          <button
            class="link"
            aria-label="Edit {door.name}"
            on.click={selection.open(:door(door.id))}
          >
            {door.name}
          </button>
          <span class="muted">
            " · {door.wall.label} · {state_of(door.is_open, door.allows_boards)}"
          </span>
        </li>
      }
    </ul>
    <div class="row">
      for kind in DoorKind.all {
        <button
          class="small"
          aria-label="Add {kind.label}"
          disabled={doors.size >= most_doors}
          on.click={editing.add_door(kind)}
        >
          <Icon name={icons.plus}/>
          {kind.label}
        </button>
      }
    </div>
  </section>
}
