// A whole workshop plan, and the changes that can be made to one.
import json { Json }
import ./garage { Door, Garage, RoomSize }
import ./item { Heading, Item, Name }
import ./length { centimeter, inch }
import ./naming { free_name, look_of, looks_blank, told_apart }

pub const most_items = 60
pub const most_doors = 8

// The side of the square that an operator stands in. It can't be turned off by making it small.
pub const least_standing_room = 45 * centimeter
pub const most_standing_room = 150 * centimeter

pub type StandingRoom = Int where least_standing_room <= it <= most_standing_room

pub type Shop {
  pub readonly garage: Garage,
  pub readonly items: List<Item> = [],
  pub standing_room: StandingRoom = 24 * inch,
} where items.size <= most_items and garage.doors.size <= most_doors
  claim has_distinct_ids(@items)
  claim has_distinct_door_ids(@garage.doors)
  claim every item in @items { is_inside(item, @garage.width, @garage.depth) }
  // People know things by their names, so no two of those look alike either.
  claim has_distinct_names(@items)
  claim every later in 0..@garage.doors.size {
    every earlier in 0..later {
      look_of(@garage.doors[earlier].name) != look_of(@garage.doors[later].name)
    }
  }
  claim every item in @items {
    every door in @garage.doors { look_of(item.name) != look_of(door.name) }
  }

// A plan as it's saved. One that has been edited by hand may use a name twice.
type SavedShop { garage: Garage, items: List<Item> = [], standing_room: StandingRoom = 24 * inch }
  where items.size <= most_items and garage.doors.size <= most_doors
  claim has_distinct_ids(@items)
  claim has_distinct_door_ids(@garage.doors)
  claim every item in @items { is_inside(item, @garage.width, @garage.depth) }

pub SavedShop is Json
pub Shop is Json

pub Shop is StandIn {
  fn stand_in(self) -> SavedShop {
    SavedShop { garage: @garage, items: @items, standing_room: @standing_room }
  }

  fn from_stand_in(take saved: SavedShop) -> Shop? { with_names_apart(saved) }
}

// Refusing such a plan would lose all of it, so a repeated name is given a number.
fn with_names_apart(saved: SavedShop) -> Shop {
  // Only names change, and an item's only if an earlier item has it.
  claim result.standing_room == saved.standing_room
  claim result.garage == Garage { ..saved.garage, doors: result.garage.doors }
  claim result.items.size == saved.items.size and every i, item in saved.items {
    result.items[i] == Item { ..item, name: result.items[i].name }
      and (result.items[i].name == item.name
        or any earlier in 0..i { look_of(saved.items[earlier].name) == look_of(item.name) })
  }

  claim result.garage.doors.size == saved.garage.doors.size
    and every i, door in saved.garage.doors {
      result.garage.doors[i] == Door { ..door, name: result.garage.doors[i].name }
    }

  (items, doors) = (saved.items, saved.garage.doors)
  names = told_apart(items.map(item => item.name) + doors.map(door => door.name))
  Shop {
    garage: Garage {
      ..saved.garage,
      doors: List.filled_by(doors.size, i => Door { ..doors[i], name: names[items.size + i] }),
    },
    items: List.filled_by(items.size, i => Item { ..items[i], name: names[i] }),
    standing_room: saved.standing_room,
  }
}

pub fn has_distinct_ids(items: [Item]) -> Bool {
  every later in 0..items.size {
    every earlier in 0..later { items[earlier].id != items[later].id }
  }
}

fn has_distinct_door_ids(doors: [Door]) -> Bool {
  every later in 0..doors.size {
    every earlier in 0..later { doors[earlier].id != doors[later].id }
  }
}

pub spec fn has_distinct_names(items: [Item]) -> Bool {
  every later in 0..items.size {
    every earlier in 0..later { look_of(items[earlier].name) != look_of(items[later].name) }
  }
}

// Something that's bigger than the room sticks out at the right or the bottom.
fn is_inside(item: Item, width: RoomSize, depth: RoomSize) -> Bool {
  item.x <= max(0, width - item.size_x()) and item.y <= max(0, depth - item.size_y())
}

pub fn Shop.new(width: RoomSize, depth: RoomSize) -> Shop {
  Shop { garage: Garage { width, depth } }
}

// Reads a saved plan. Anything in it whose name can't be seen is named after its kind.
pub fn Shop.read(text: Str) -> Shop? {
  saved = try json.try_decode<Shop>(text)
  var shop = copy saved
  for item in saved.items {
    if looks_blank(item.name) { shop.put(Item { ..item, name: item.kind.label }) }
  }

  for door in saved.garage.doors {
    if looks_blank(door.name) { shop.put_door(Door { ..door, name: door.kind.label }) }
  }

  shop
}

pub fn Shop.item(self, id: Int) -> Item? { @items.first_where(item => item.id == id) }

pub fn Shop.door(self, id: Int) -> Door? { @garage.doors.first_where(door => door.id == id) }

pub fn Shop.machines(self) -> List<Item> { @items.filter(item => item.is_machine()) }

// The plan with everything that has wheels taken out of it.
pub fn Shop.fixed_part(self) -> Shop {
  Shop { ..self, items: @items.filter(item => not item.has_wheels) }
}

// How high each thing's table and underside are, and each sill, leaving out one item's or one
// door's.
pub fn Shop.heights(self, but_item: Int? = none, but_door: Int? = none) -> List<Int> {
  items = @items.filter(item => item.id != but_item)
  items.flat_map(item => [item.table_height(), item.off_floor])
    + @garage.doors.filter(door => door.id != but_door).map(door => Int(door.sill))
}

// The names that are in use, leaving out one item's or one door's.
pub fn Shop.names(self, but_item: Int? = none, but_door: Int? = none) -> List<Name> {
  claim every item in @items { item.id == but_item or result.has(item.name) }
  claim every door in @garage.doors { door.id == but_door or result.has(door.name) }

  @items.filter(item => item.id != but_item).map(item => item.name)
    + @garage.doors.filter(door => door.id != but_door).map(door => door.name)
}

// The item as near to a position as the walls allow.
pub fn Shop.moved(self, item: Item, x: Int, y: Int) -> Item {
  placed(item, x, y, @garage.width, @garage.depth)
}

fn placed(item: Item, x: Int, y: Int, width: RoomSize, depth: RoomSize) -> Item {
  Item {
    ..item,
    x: x.clamp(0, max(0, width - item.size_x())),
    y: y.clamp(0, max(0, depth - item.size_y())),
  }
}

// The item after it has been turned about its middle.
pub fn Shop.facing(self, item: Item, heading: Heading) -> Item {
  turned = Item { ..item, heading }
  shift = (item.size_x() - turned.size_x()) / 2
  @moved(turned, item.x + shift, item.y - shift)
}

pub fn Shop.turned(self, item: Item) -> Item { @facing(item, item.heading.turned()) }

// Replaces the item that has the same id, or else adds it if there's room for one more. If it
// has taken another's name, that's given a number.
pub fn Shop.put(edit self, item: Item) {
  // Nothing else changes.
  claim @garage == old @garage and @standing_room == old @standing_room
  claim every i, other in old @items {
    i < @items.size and (other.id == item.id or @items[i] == other)
  }

  // An item that's only been moved or measured again takes its own place.
  claim every i, was in old @items {
    if was.id == item.id and was.name == item.name {
      @items.size == old @items.size and @items[i] == old @moved(item, item.x, item.y)
    }
  }

  name = @name_for(item)
  inside = @moved(Item { ..item, name }, item.x, item.y)
  if @items.find_where(other => other.id == item.id) is some(at) {
    @items[at] = inside
  } else if @items.size < most_items {
    @items.push(inside)
  }
}

fn Shop.name_for(self, item: Item) -> Name {
  claim every other in @items {
    other.id == item.id or look_of(other.name) != look_of(result)
  }

  claim every door in @garage.doors { look_of(door.name) != look_of(result) }
  claim if @items.any(other => other.id == item.id and other.name == item.name) {
    result == item.name
  }

  // Names are slow to compare, and an item is put back for each frame of a drag.
  if @item(item.id)?.name == item.name { return item.name }
  free_name(item.name, @names(but_item: item.id))
}

pub fn Shop.remove(edit self, id: Int) { @items.retain(item => item.id != id) }

// The door as near to an offset as the ends of its wall allow.
pub fn Shop.slid(self, door: Door, offset: Int) -> Door {
  fitted(door, offset, @garage.wall_length(door.wall))
}

fn fitted(door: Door, offset: Int, wall_length: RoomSize) -> Door {
  Door { ..door, offset: offset.clamp(0, max(0, wall_length - door.width)) }
}

// Replaces the door that has the same id, or else adds it if there's room for one more.
pub fn Shop.put_door(edit self, door: Door) {
  name = free_name(door.name, @names(but_door: door.id))
  inside = @slid(Door { ..door, name }, door.offset)
  if @garage.doors.find_where(other => other.id == door.id) is some(at) {
    @garage.doors[at] = inside
  } else if @garage.doors.size < most_doors {
    @garage.doors.push(inside)
  }
}

pub fn Shop.remove_door(edit self, id: Int) { @garage.doors.retain(door => door.id != id) }

// A wall that moves inward pushes things ahead of it.
pub fn Shop.resize(edit self, width: RoomSize, depth: RoomSize) {
  doors = @garage.doors.map(
    door => fitted(door, door.offset, if door.wall.runs_left_right { width } else { depth })
  )
  items = @items.map(item => placed(item, item.x, item.y, width, depth))
  self = Shop { ..self, garage: Garage { width, depth, doors }, items }
}

// An id that no item and no door has.
pub fn Shop.free_id(self) -> Int {
  claim @item(result) is none and @door(result) is none

  var id = 1
  while @item(id) is not none or @door(id) is not none { id += 1 }

  id
}

// The other things that are in the same place as this one, which can't be so in a real garage.
pub fn Shop.collisions(self, item: Item) -> List<Item> {
  @items.filter(other => other.id != item.id and other.bumps(item))
}

// Whether an item would be wholly in the garage, and not in the same place as anything else.
pub spec fn Shop.has_room_for(self, item: Item) -> Bool {
  item.x + item.size_x() <= @garage.width
    and item.y + item.size_y() <= @garage.depth
    and every other in @items { other.id == item.id or not other.bumps(item) }
}
