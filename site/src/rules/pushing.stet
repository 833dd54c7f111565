// Chooses a blocker's place, which is against a wall if it can be, so as to leave the floor open.
import ./garage { Garage }
import ./geometry { Block, Point, is_in }
import ./item { Heading, Item, is_slid_from }
import ./placing { free_places, is_free, nearness }
import ./shop { Shop }
import ./sliding { nearest_in_each }

part proofs/pushing

// The kinds of place, best first. The side walls are the two that run the way that the board feeds.
type Berth = straight_across | side_wall | end_wall | open_floor

// The spec functions below say which place is better, from the measurements alone. They share no
// code with the search that's held to them.

spec fn touches_top_or_bottom(spot: Item, garage: Garage) -> Bool {
  spot.y == 0 or spot.y + spot.size_y() == garage.depth
}

spec fn touches_left_or_right(spot: Item, garage: Garage) -> Bool {
  spot.x == 0 or spot.x + spot.size_x() == garage.width
}

spec fn touches_wall(spot: Item, garage: Garage) -> Bool {
  touches_top_or_bottom(spot, garage) or touches_left_or_right(spot, garage)
}

spec fn touches_side_wall(spot: Item, garage: Garage, feed: Heading) -> Bool {
  if feed is :left | :right {
    touches_top_or_bottom(spot, garage)
  } else {
    touches_left_or_right(spot, garage)
  }
}

spec fn is_pushed(spot: Item, from: Item, garage: Garage, feed: Heading) -> Bool {
  touches_side_wall(spot, garage, feed)
    and if feed is :left | :right { spot.x == from.x } else { spot.y == from.y }
}

// Of two straight pushes, whether the first is the shorter, or else goes down or to the right.
spec fn is_shorter_push(found: Item, spot: Item, from: Item) -> Bool {
  (push, other) = (found.x - from.x + found.y - from.y, spot.x - from.x + spot.y - from.y)
  push.abs() < other.abs() or (push.abs() == other.abs() and push >= other)
}

// Whether a thing has no reason to be at `spot` rather than where it's `found`.
pub spec fn is_as_well_parked(
  found: Item,
  spot: Item,
  from: Item,
  garage: Garage,
  feed: Heading,
) -> Bool {
  (if touches_wall(spot, garage) { touches_wall(found, garage) })
    and (if touches_side_wall(spot, garage, feed) { touches_side_wall(found, garage, feed) })
    and if is_pushed(spot, from, garage, feed) {
      is_pushed(found, from, garage, feed) and is_shorter_push(found, spot, from)
    }
}

// The item at its nearest free place of the best kind, facing as it does.
pub fn pushed_aside(shop: Shop, item: Item, feed: Heading, keep_clear: [Block]) -> Item? {
  claim if result is some(spot) { is_free(shop, spot, keep_clear) and is_slid_from(spot, item) }

  // No free place is missed, and none is better.
  claim every spot: Item {
    if is_slid_from(spot, item) and is_free(shop, spot, keep_clear) {
      result is some(found) and is_as_well_parked(found, spot, item, shop.garage, feed)
    }
  }

  free = free_places(shop, item, keep_clear)
  here = item.place()
  last = Point { x: shop.garage.width - item.size_x(), y: shop.garage.depth - item.size_y(), z: 0 }
  places = worth_trying(free, here, last, feed)
  place = try places.min_by(it => (Int(berth_at(it, here, last, feed)), nearness(item, it)))
  best = Item { ..item, x: place.x, y: place.y }
  prove every spot: Item {
    if is_slid_from(spot, item) and is_free(shop, spot, keep_clear) {
      is_as_well_parked(best, spot, item, shop.garage, feed)
    }
  } by {
    earlier_is_as_well_parked(best, spot, item, shop.garage, last, feed)
  }

  best
}

// In each block of free places, the nearest of all, and the nearest to each wall.
fn worth_trying(free: [Block], from: Point, last: Point, feed: Heading) -> List<Point> {
  claim every place in result { is_in(free, place) }
  claim every place: Point {
    if is_in(free, place) { result.any(it => stands_in_for(it, place, from, last, feed)) }
  }

  near = nearest_in_each(free, from)
  top = nearest_in_each(free, Point { ..from, y: 0 })
  bottom = nearest_in_each(free, Point { ..from, y: last.y })
  left = nearest_in_each(free, Point { ..from, x: 0 })
  right = nearest_in_each(free, Point { ..from, x: last.x })
  prove every place: Point {
    if is_in(free, place) {
      near.any(it => stands_in_for(it, place, from, last, feed))
        or top.any(it => stands_in_for(it, place, from, last, feed))
        or bottom.any(it => stands_in_for(it, place, from, last, feed))
        or left.any(it => stands_in_for(it, place, from, last, feed))
        or right.any(it => stands_in_for(it, place, from, last, feed))
    }
  }

  near + top + bottom + left + right
}

// `last` is the place in the bottom right corner of the garage.
fn berth_at(place: Point, from: Point, last: Point, feed: Heading) -> Berth {
  at_top_or_bottom = place.y == 0 or place.y == last.y
  at_left_or_right = place.x == 0 or place.x == last.x
  (at_side, at_end, is_straight) = if feed.runs_left_right {
    (at_top_or_bottom, at_left_or_right, place.x == from.x)
  } else {
    (at_left_or_right, at_top_or_bottom, place.y == from.y)
  }

  if at_side and is_straight { return :straight_across }
  if at_side { return :side_wall }
  if at_end { :end_wall } else { :open_floor }
}
