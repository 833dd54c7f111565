// The measurements of the item that's picked.
import icons { Icon }
import ../rules/item { Heading, Item, greatest_height }
import ../rules/matching { Measure }
import ../rules/wording { list_names }
import ../state/editing
import ../state/settings
import ../state/workshop
import ./length_field { LengthField, SurfaceField }
import ./name_field { NameField }

pub view ItemForm(item: Item) {
  collisions = workshop.saved.collisions(item)

  <section class="form">
    <div class="fields">
      <NameField id={item.id} name={item.name} on.set={workshop.put(Item { ..item, name: value })}/>
      <label class="switch">
        <input
          type="checkbox"
          role="switch"
          checked={item.has_wheels}
          on.change={editing.toggle_wheels()}
        />
        "Has wheels"
      </label>
    </div>
    if not collisions.is_empty() {
      <p class="alert warning">"It’s in the same place as {list_names(collisions)}."</p>
    }
    if item.is_machine() { <Feed machine={item}/> }
    <Measurements item={item}/>
    <div class="row">
      <button on.click={editing.turn_picked()}><Icon name={icons.rotate_cw}/>"Turn"</button>
      <button on.click={editing.duplicate_picked()}>
        <Icon name={icons.copy_icon}/>"Duplicate"
      </button>
      <button class="ghost danger end" on.click={editing.remove_picked()}>
        <Icon name={icons.trash_2}/>"Remove"
      </button>
    </div>
  </section>
}

view Feed(machine: Item) {
  <div class="choices">
    <fieldset>
      <legend>"Boards feed"</legend>
      <div class="segmented">
        for heading in Heading.all {
          <button
            aria-label="Feed {heading.name}"
            aria-pressed={machine.heading == heading}
            on.click={workshop.put(workshop.saved.facing(machine, heading))}
          >
            <Icon name={icons.arrow_right} style.rotate="{90 * Int(heading)}deg"/>
          </button>
        }
      </div>
    </fieldset>
    <fieldset>
      <legend>"Operator is on the board’s"</legend>
      <div class="segmented">
        for stands_left in [true, false] {
          <button
            aria-pressed={machine.stands_left == stands_left}
            on.click={workshop.put(Item { ..machine, stands_left })}
          >
            if stands_left { "Left side" } else { "Right side" }
          </button>
        }
      </div>
    </fieldset>
  </div>
}

view Measurements(item: Item) {
  garage = workshop.saved.garage

  <div class="fields">
    <SurfaceField
      label={if item.is_machine() { "Table height" } else { "Height" }}
      surface={:top(item)}
    />
    <LengthField
      label="Length"
      length={item.length}
      measure={Measure.extent()}
      on.set={workshop.put(Item { ..item, length: value })}
    />
    <LengthField
      label="Width"
      length={item.width}
      measure={Measure.extent()}
      on.set={workshop.put(Item { ..item, width: value })}
    />
    if item.is_machine() {
      <LengthField
        label="Fence or head"
        length={item.head_height}
        measure={Measure.between(0, greatest_height)}
        on.set={workshop.put(Item { ..item, head_height: value })}
      />
    } else {
      <SurfaceField label="Gap underneath" surface={:underside(item)}/>
    }
    <LengthField
      label="From left wall"
      length={item.x}
      measure={Measure.position(item.size_x(), garage.width)}
      on.set={workshop.put(Item { ..item, x: value })}
    />
    <LengthField
      label="From top wall"
      length={item.y}
      measure={Measure.position(item.size_y(), garage.depth)}
      on.set={workshop.put(Item { ..item, y: value })}
    />
    if item.is_machine() {
      <LengthField
        label="Widest board"
        length={item.widest_board}
        measure={Measure.widest_board(settings.board)}
        on.set={workshop.put(Item { ..item, widest_board: value })}
      />
      <small class="hint muted">
        "Length runs the way that boards feed. Measure the fence or head from the table up."
      </small>
    }
  </div>
}
