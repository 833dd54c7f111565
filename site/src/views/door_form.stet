// The measurements of the door or the window that's picked.
import icons { Icon }
import ../rules/garage { Door, Wall }
import ../rules/item { greatest_height, largest_room }
import ../rules/matching { Measure }
import ../state/editing
import ../state/workshop
import ./length_field { LengthField, SurfaceField }
import ./name_field { NameField }

pub view DoorForm(door: Door) {
  <section class="form">
    <div class="fields">
      <NameField
        id={door.id}
        name={door.name}
        on.set={workshop.put_door(Door { ..door, name: value })}
      />
      <label>
        "In the"
        <select
          aria-label="Wall"
          value={door.wall}
          on.change={workshop.put_door(Door { ..door, wall: value })}
        >
          for wall in Wall.all { <option value={wall.name}>{wall.label}</option> }
        </select>
      </label>
    </div>
    <div class="choices">
      <label>
        <input
          type="checkbox"
          role="switch"
          checked={door.is_open}
          on.change={workshop.put_door(Door { ..door, is_open: checked })}
        />
        "It’s open"
      </label>
      <label>
        <input
          type="checkbox"
          role="switch"
          checked={door.allows_boards}
          on.change={workshop.put_door(Door { ..door, allows_boards: checked })}
        />
        "Boards may use it"
      </label>
    </div>
    <Opening door={door}/>
    <div class="row">
      <button class="ghost danger end" on.click={editing.remove_picked()}>
        <Icon name={icons.trash_2}/>"Remove"
      </button>
    </div>
  </section>
}

view Opening(door: Door) {
  <div class="fields">
    <LengthField
      label="Width"
      length={door.width}
      measure={Measure.extent()}
      on.set={workshop.put_door(Door { ..door, width: value })}
    />
    <LengthField
      label="Height"
      length={door.height}
      measure={Measure.between(0, greatest_height)}
      on.set={workshop.put_door(Door { ..door, height: value })}
    />
    <SurfaceField label="Sill height" surface={:sill(door)}/>
    <LengthField
      label={if door.wall.runs_left_right { "From left wall" } else { "From top wall" }}
      length={door.offset}
      measure={Measure.between(
        0,
        max(0, workshop.saved.garage.wall_length(door.wall) - door.width),
      )}
      on.set={workshop.put_door(Door { ..door, offset: value })}
    />
    <LengthField
      label="Clear beyond"
      length={door.beyond}
      measure={Measure.between(0, largest_room)}
      on.set={workshop.put_door(Door { ..door, beyond: value })}
    />
  </div>
  <small class="muted">"Measure the clear space from the inside of the wall, straight out."</small>
}
