// Adding things to the plan, and changing or removing the one that's picked.
import widgets/toasts
import ../rules/better_spot { with_better_spot }
import ../rules/catalog { Kind }
import ../rules/garage { DoorKind }
import ../rules/item { Item }
import ../rules/moving { Drag, Thing }
import ../rules/placing { duplicate, new_door, new_item }
import ../rules/shop { Shop, most_items }
import ./feeding
import ./selection
import ./settings
import ./workshop

pub fn add_item(kind: Kind) { add(new_item(workshop.saved, kind, settings.board)) }

pub fn duplicate_picked() {
  if selection.item is some(item) { add(duplicate(workshop.saved, item, settings.board)) }
}

fn add(item: Item) {
  if workshop.saved.items.size >= most_items {
    return toasts.show("A plan holds up to {most_items} things.", kind: :warning)
  }

  // A machine also needs room for its operator and its boards, if there's any to be had.
  is_added = workshop.change(shop => {
    shop.put(item)
    if item.is_machine()
        and with_better_spot(shop, item.id, settings.board, settings.units) is some(better) {
      shop = better
    }
  })

  if is_added { selection.open(:item(item.id)) }
}

pub fn add_door(kind: DoorKind) {
  door = new_door(workshop.saved, kind)
  if workshop.change(shop => shop.put_door(door)) { selection.open(:door(door.id)) }
}

// Moves a thing by some steps of the grid, for the arrow keys.
pub fn nudge(thing: Thing, across: Int, down: Int) {
  (dx, dy) = (across * settings.units.step, down * settings.units.step)
  workshop.change(shop => shop = Drag { thing, dx, dy, units: settings.units }.applied_to(shop))
}

pub fn turn_picked() {
  if selection.item is some(item) { workshop.put(workshop.saved.turned(item)) }
}

pub fn toggle_wheels() {
  if selection.item is some(item) {
    workshop.put(Item { ..item, has_wheels: not item.has_wheels })
  }
}

pub fn find_spot_for(machine: Item) {
  better = with_better_spot(workshop.saved, machine.id, settings.board, settings.units)
    else return toasts.show(
      "No spot was found where this board fits without getting in another machine’s way.",
      kind: :warning,
    )

  if not workshop.change(shop => shop = copy better) { return }
  selection.pick(:item(machine.id))
  feeding.replay()
  toasts.show("Moved {machine.name}. Undo puts it back.", kind: :success)
}

pub fn remove_picked() {
  if selection.item is some(item) { workshop.change(shop => shop.remove(item.id)) }
  if selection.door is some(door) { workshop.change(shop => shop.remove_door(door.id)) }
}
