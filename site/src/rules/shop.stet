// A whole workshop plan, and the changes that can be made to one.
import json { Json }
import ./garage { Door, Garage, RoomSize }
import ./item { Heading, Item }
import ./length { centimeter, inch }

pub const most_items = 60
pub const most_doors = 8

// The side of the square that an operator stands in. It can't be turned off by making it small.
pub const least_standing_room = 45 * centimeter
pub const most_standing_room = 150 * centimeter

pub type StandingRoom = Int where least_standing_room <= it <= most_standing_room

pub type Shop {
  pub readonly garage: Garage,
  pub readonly items: List<Item> = [],
  pub standing_room: StandingRoom = 24 * inch,
} where items.size <= most_items and garage.doors.size <= most_doors
  claim has_distinct_ids(@items)
  // allow(slow-guard): there are only a few doors.
  claim every later in 0..@garage.doors.size {
    every earlier in 0..later { @garage.doors[earlier].id != @garage.doors[later].id }
  }
  claim every item in @items { is_inside(item, @garage.width, @garage.depth) }

pub Shop is Json

pub fn has_distinct_ids(items: [Item]) -> Bool {
  every later in 0..items.size {
    every earlier in 0..later { items[earlier].id != items[later].id }
  }
}

// Something that's bigger than the room sticks out at the right or the bottom.
fn is_inside(item: Item, width: RoomSize, depth: RoomSize) -> Bool {
  item.x <= max(0, width - item.size_x()) and item.y <= max(0, depth - item.size_y())
}

pub fn Shop.new(width: RoomSize, depth: RoomSize) -> Shop {
  Shop { garage: Garage { width, depth } }
}

pub fn Shop.item(self, id: Int) -> Item? { @items.first_where(item => item.id == id) }

pub fn Shop.door(self, id: Int) -> Door? { @garage.doors.first_where(door => door.id == id) }

pub fn Shop.machines(self) -> List<Item> { @items.filter(item => item.is_machine()) }

// The item as near to a position as the walls allow.
pub fn Shop.moved(self, item: Item, x: Int, y: Int) -> Item {
  placed(item, x, y, @garage.width, @garage.depth)
}

fn placed(item: Item, x: Int, y: Int, width: RoomSize, depth: RoomSize) -> Item {
  Item {
    ..item,
    x: x.clamp(0, max(0, width - item.size_x())),
    y: y.clamp(0, max(0, depth - item.size_y())),
  }
}

// The item after it has been turned about its middle.
pub fn Shop.facing(self, item: Item, heading: Heading) -> Item {
  turned = Item { ..item, heading }
  shift = (item.size_x() - turned.size_x()) / 2
  @moved(turned, item.x + shift, item.y - shift)
}

pub fn Shop.turned(self, item: Item) -> Item { @facing(item, item.heading.turned()) }

// Replaces the item that has the same id, or else adds it if there's room for one more.
pub fn Shop.put(edit self, item: Item) {
  inside = @moved(item, item.x, item.y)
  if @items.find_where(other => other.id == item.id) is some(at) {
    @items[at] = inside
  } else if @items.size < most_items {
    @items.push(inside)
  }
}

pub fn Shop.remove(edit self, id: Int) { @items.retain(item => item.id != id) }

// The door as near to an offset as the ends of its wall allow.
pub fn Shop.slid(self, door: Door, offset: Int) -> Door {
  fitted(door, offset, @garage.wall_length(door.wall))
}

fn fitted(door: Door, offset: Int, wall_length: RoomSize) -> Door {
  Door { ..door, offset: offset.clamp(0, max(0, wall_length - door.width)) }
}

// Replaces the door that has the same id, or else adds it if there's room for one more.
pub fn Shop.put_door(edit self, door: Door) {
  inside = @slid(door, door.offset)
  if @garage.doors.find_where(other => other.id == door.id) is some(at) {
    @garage.doors[at] = inside
  } else if @garage.doors.size < most_doors {
    @garage.doors.push(inside)
  }
}

pub fn Shop.remove_door(edit self, id: Int) { @garage.doors.retain(door => door.id != id) }

// A wall that moves inward pushes things ahead of it.
pub fn Shop.resize(edit self, width: RoomSize, depth: RoomSize) {
  doors = @garage.doors.map(
    door => fitted(door, door.offset, if door.wall.is_level { width } else { depth })
  )
  items = @items.map(item => placed(item, item.x, item.y, width, depth))
  self = Shop { ..self, garage: Garage { width, depth, doors }, items }
}

// An id that no item and no door has.
pub fn Shop.free_id(self) -> Int {
  claim @item(result) is none and @door(result) is none

  var id = 1
  while @item(id) is not none or @door(id) is not none { id += 1 }

  id
}

// The other things that are in the same place as this one, which can't be so in a real garage.
pub fn Shop.collisions(self, item: Item) -> List<Item> {
  @items.filter(other => other.id != item.id and other.bumps(item))
}
