// Chooses a blocker's place, which is against a wall if it can be, so as to leave the floor open.
import ./geometry { Block, Point }
import ./item { Heading, Item }
import ./placing { free_places, is_free, nearness }
import ./shop { Shop }
import ./sliding { nearest_in_each }

// The kinds of place, best first. The side walls are the two that run the way that the board feeds.
type Berth = straight_across | side_wall | end_wall | open_floor

// The item at its nearest free place of the best kind, facing as it does.
pub fn pushed_aside(shop: Shop, item: Item, feed: Heading, keep_clear: [Block]) -> Item? {
  claim if result is some(spot) {
    is_free(shop, spot, keep_clear) and spot == Item { ..item, x: spot.x, y: spot.y }
  }

  claim if result is none {
    every spot: Item {
      not (spot == Item { ..item, x: spot.x, y: spot.y } and is_free(shop, spot, keep_clear))
    }
  }

  free = free_places(shop, item, keep_clear)
  here = item.place()
  last = Point { x: shop.garage.width - item.size_x(), y: shop.garage.depth - item.size_y(), z: 0 }

  // If a block of free places reaches a wall, its nearest place there is the nearest to that push.
  places = nearest_in_each(free, here)
    + nearest_in_each(free, Point { ..here, y: 0 })
    + nearest_in_each(free, Point { ..here, y: last.y })
    + nearest_in_each(free, Point { ..here, x: 0 })
    + nearest_in_each(free, Point { ..here, x: last.x })

  place = try places.min_by(it => (Int(berth_at(it, here, last, feed)), nearness(item, it)))
  Item { ..item, x: place.x, y: place.y }
}

// `last` is the place in the bottom right corner of the garage.
fn berth_at(place: Point, from: Point, last: Point, feed: Heading) -> Berth {
  at_top_or_bottom = place.y == 0 or place.y == last.y
  at_left_or_right = place.x == 0 or place.x == last.x
  (at_side, at_end, is_straight) = if feed.is_level {
    (at_top_or_bottom, at_left_or_right, place.x == from.x)
  } else {
    (at_left_or_right, at_top_or_bottom, place.y == from.y)
  }

  if at_side and is_straight { return :straight_across }
  if at_side { return :side_wall }
  if at_end { :end_wall } else { :open_floor }
}
