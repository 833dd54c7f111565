// The menu of things that can be added to the plan.
import icons { Icon }
import widgets/menus
import ../rules/catalog { Kind }
import ../rules/item { Item }
import ../rules/length { inch }
import ../state/editing
import ./drawing { view_box }
import ./symbols { Symbol }

pub view AddMenu() {
  <menus.Menu class="primary" popup_class="add-menu">
    view label() {
      <Icon name={icons.plus}/>
      "Add"
    }
    <Kinds title="Machines" kinds={Kind.all.filter(kind => kind.is_machine())}/>
    <Kinds title="Everything else" kinds={Kind.all.filter(kind => not kind.is_machine())}/>
  </menus.Menu>
}

view Kinds(title: Str, kinds: [Kind]) {
  <div role="group" aria-label={title}>
    <small class="muted" aria-hidden="true">{title}</small>
    for kind in kinds {
      <menus.MenuItem aria-label="Add {kind.label}" on.click={editing.add_item(kind)}>
        <Thumbnail item={Item(0, kind)}/>
        {kind.label}
      </menus.MenuItem>
    }
  </div>
}

view Thumbnail(item: Item) {
  body = item.body()

  <svg
    class="thumbnail"
    viewBox={view_box(body.x.grown(2 * inch), body.y.grown(2 * inch))}
    aria-hidden="true"
  >
    <Symbol item={item}/>
  </svg>
}
