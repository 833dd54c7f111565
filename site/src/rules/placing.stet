// Where things can go: the floor that's free for one, the walkways that are kept clear, and the
// place, name and height that a new thing, a copy or a new door starts with.
import ./catalog { Kind }
import ./garage { Door, DoorKind, Wall }
import ./geometry { Block, Point, is_in, span }
import ./item { Item, is_slid_from }
import ./lane { Board, headroom }
import ./length { inch }
import ./matching { leveled_door, leveled_item }
import ./naming { free_name }
import ./run { Run }
import ./shop { Shop }
import ./sliding { clear_places, nearest_in_each, would_hit }

const walkway = 30 * inch

// The floor just inside each door that people walk through.
pub fn walkways(shop: Shop) -> List<Block> {
  // Even the lowest thing is in the way there, however high the door's sill is.
  claim every point: Point {
    if point.z == 0 {
      is_in(result, point) == shop.garage.doors.any(
        door => door.kind == :side_door and shop.garage.is_in_front_of(door, walkway, point)
      )
    }
  }

  shop.garage.doors.filter(door => door.kind == :side_door).map(door => Block {
    ..shop.garage.passage(door, -walkway, 0),
    z: span(0, max(headroom, door.sill + door.height)),
  })
}

pub fn is_free(shop: Shop, item: Item, keep_clear: [Block]) -> Bool {
  claim result == (shop.has_room_for(item) and keep_clear.all(block => not item.overlaps(block)))

  item.x + item.size_x() <= shop.garage.width
    and item.y + item.size_y() <= shop.garage.depth
    and not shop.items.any(other => other.id != item.id and other.bumps(item))
    and not keep_clear.any(block => item.overlaps(block))
}

// Every place for the item's top left corner at which it would be free.
pub fn free_places(shop: Shop, item: Item, keep_clear: [Block]) -> List<Block> {
  claim every spot: Item {
    if is_slid_from(spot, item) {
      is_in(result, spot.place()) == is_free(shop, spot, keep_clear)
    }
  }

  claim every place: Point {
    if is_in(result, place) {
      0 <= place.x <= shop.garage.width - item.size_x()
        and 0 <= place.y <= shop.garage.depth - item.size_y()
        and place.z == 0
    }
  }

  indoors = Block {
    x: span(0, shop.garage.width - item.size_x() + 1),
    y: span(0, shop.garage.depth - item.size_y() + 1),
    z: span(0, 1),
  }

  others = shop.items.filter(other => other.id != item.id)
  obstacles = others.map(other => other.body()) + others.map(other => other.head()) + keep_clear
  at_origin = Item { ..item, x: 0, y: 0 }
  (body, head) = (at_origin.body(), at_origin.head())
  places = clear_places(clear_places([indoors], body, obstacles), head, obstacles)
  prove every spot: Item {
    if is_slid_from(spot, item) {
      is_in(places, spot.place()) == is_free(shop, spot, keep_clear)
    }
  } by {
    slides_whole(at_origin, spot)
    prove is_in(places, spot.place())
      == (indoors.has(spot.place()) and obstacles.all(block => not spot.overlaps(block)))
    prove every other in others {
      other.bumps(spot) == (spot.overlaps(other.body()) or spot.overlaps(other.head()))
    }
  }

  places
}

proof fn slides_whole(at_origin: Item, spot: Item) {
  require at_origin == Item { ..spot, x: 0, y: 0 }

  claim every block: Block {
    spot.overlaps(block)
      == (would_hit(at_origin.body(), spot.place(), block)
        or would_hit(at_origin.head(), spot.place(), block))
  }
}

// The item at the nearest place where it's clear of everything else, and of `keep_clear`.
pub fn nearest_free(shop: Shop, item: Item, keep_clear: [Block]) -> Item? {
  claim if result is some(spot) { is_free(shop, spot, keep_clear) and is_slid_from(spot, item) }

  claim if result is none {
    every spot: Item {
      not (is_slid_from(spot, item) and is_free(shop, spot, keep_clear))
    }
  }

  places = nearest_in_each(free_places(shop, item, keep_clear), item.place())
  place = try places.min_by(it => nearness(item, it))
  Item { ..item, x: place.x, y: place.y }
}

// A key that puts the nearest place first. In a tie, that's down the plan or to the right.
pub fn nearness(item: Item, place: Point) -> (Int, Int, Int, Int) {
  (dx, dy) = (place.x - item.x, place.y - item.y)
  (dx * dx + dy * dy, dx.abs(), -dx, -dy)
}

// The item as near as it can be to where it is, and out of every machine's way if there's room.
pub fn settled(shop: Shop, item: Item, board: Board) -> Item {
  lanes = shop.machines().map(machine => Run(shop, machine, board).lane)
  in_use = lanes.flat_map(lane => [lane.path(board.length), lane.standing_room])
  nearest_free(shop, item, in_use + walkways(shop)) else (nearest_free(shop, item, []) else item)
}

pub fn new_item(shop: Shop, kind: Kind, board: Board) -> Item {
  usual = leveled_item(Item(shop.free_id(), kind), shop.heights())
  item = Item { ..usual, name: free_name(kind.label, shop.names()) }
  centered = shop.moved(
    item,
    (shop.garage.width - item.size_x()) / 2,
    (shop.garage.depth - item.size_y()) / 2,
  )
  settled(shop, centered, board)
}

pub fn duplicate(shop: Shop, item: Item, board: Board) -> Item {
  settled(
    shop,
    Item { ..item, id: shop.free_id(), name: free_name(item.name, shop.names()) },
    board,
  )
}

// A new door goes in the middle of the wall that has the fewest.
pub fn new_door(shop: Shop, kind: DoorKind) -> Door {
  wall = Wall.all.min_by(it => shop.garage.doors.count(door => door.wall == it)) else Wall.top
  usual = leveled_door(Door(shop.free_id(), kind, wall), shop.heights())
  door = Door { ..usual, name: free_name(kind.label, shop.names()) }
  shop.slid(door, (shop.garage.wall_length(wall) - door.width) / 2)
}
