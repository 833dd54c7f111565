// The measurements of the item that's picked.
import icons { Icon }
import ../rules/item { Heading, Item, greatest_height, largest_extent, smallest_extent }
import ../rules/wording { list_names }
import ../state/editing
import ../state/settings
import ../state/workshop
import ./length_field { ExtentField, HeightField, LengthField }
import ./name_field { NameField }

pub view ItemForm(item: Item) {
  collisions = workshop.saved.collisions(item)

  <section class="form">
    <div class="fields">
      <NameField id={item.id} name={item.name} on.set={workshop.put(Item { ..item, name: value })}/>
      <label class="switch">
        <input
          type="checkbox"
          role="switch"
          checked={item.has_wheels}
          on.change={editing.toggle_wheels()}
        />
        "Has wheels"
      </label>
    </div>
    if not collisions.is_empty() {
      <p class="alert warning">"It’s in the same place as {list_names(collisions)}."</p>
    }
    if item.is_machine() { <Feed machine={item}/> }
    <Measurements item={item}/>
    <div class="row">
      <button on.click={editing.turn_picked()}><Icon name={icons.rotate_cw}/>"Turn"</button>
      <button on.click={editing.duplicate_picked()}>
        <Icon name={icons.copy_icon}/>"Duplicate"
      </button>
      <button class="ghost danger end" on.click={editing.remove_picked()}>
        <Icon name={icons.trash_2}/>"Remove"
      </button>
    </div>
  </section>
}

view Feed(machine: Item) {
  <div class="choices">
    <fieldset>
      <legend>"Boards feed"</legend>
      <div class="segmented">
        for heading in Heading.all {
          <button
            aria-label="Feed {heading.name}"
            aria-pressed={machine.heading == heading}
            on.click={workshop.put(workshop.saved.facing(machine, heading))}
          >
            <Icon name={icons.arrow_right} style.rotate="{90 * Int(heading)}deg"/>
          </button>
        }
      </div>
    </fieldset>
    <fieldset>
      <legend>"Operator is on the board’s"</legend>
      <div class="segmented">
        for stands_left in [true, false] {
          <button
            aria-pressed={machine.stands_left == stands_left}
            on.click={workshop.put(Item { ..machine, stands_left })}
          >
            if stands_left { "Left side" } else { "Right side" }
          </button>
        }
      </div>
    </fieldset>
  </div>
}

view Measurements(item: Item) {
  garage = workshop.saved.garage
  heights = workshop.saved.heights(but_item: item.id)

  <div class="fields">
    <LengthField
      label={if item.is_machine() { "Table height" } else { "Height" }}
      length={item.height}
      least={smallest_extent}
      most={greatest_height}
      like={heights}
      on.set={editing.set_height(value, shop => shop.put(Item { ..item, height: value }))}
    />
    <ExtentField
      label="Length"
      length={item.length}
      on.set={workshop.put(Item { ..item, length: value })}
    />
    <ExtentField
      label="Width"
      length={item.width}
      on.set={workshop.put(Item { ..item, width: value })}
    />
    if item.is_machine() {
      <HeightField
        label="Fence or head"
        length={item.head_height}
        on.set={workshop.put(Item { ..item, head_height: value })}
      />
    } else {
      <HeightField
        label="Gap underneath"
        length={item.off_floor}
        like={heights}
        on.set={editing.set_height(value, shop => shop.put(Item { ..item, off_floor: value }))}
      />
    }
    <LengthField
      label="From left wall"
      length={item.x}
      least={0}
      most={max(0, garage.width - item.size_x())}
      measure={:position}
      on.set={workshop.put(Item { ..item, x: value })}
    />
    <LengthField
      label="From top wall"
      length={item.y}
      least={0}
      most={max(0, garage.depth - item.size_y())}
      measure={:position}
      on.set={workshop.put(Item { ..item, y: value })}
    />
    if item.is_machine() {
      <LengthField
        label="Widest board"
        length={item.widest_board}
        least={smallest_extent}
        most={largest_extent}
        like={[settings.board.width]}
        measure={:widest_board}
        on.set={workshop.put(Item { ..item, widest_board: value })}
      />
      <small class="hint muted">
        "Length runs the way that boards feed. Measure the fence or head from the table up."
      </small>
    }
  </div>
}
