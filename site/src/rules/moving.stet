// Moving things about by hand.
import ./geometry { Span }
import ./item { Heading, Item }
import ./length { Units }
import ./shop { Shop }

// Something on the plan that can be picked.
pub type Thing = item(Int) | door(Int)

// A drag, as the distance that the pointer has gone since it was pressed. `turned_to` is for an
// item that was shown rolled aside and turned, which lands as it was shown.
pub data Drag { thing: Thing, dx: Int, dy: Int, units: Units, turned_to: Heading? = none }

// The plan once the drag is let go. It's unchanged if the thing has been removed meanwhile.
pub fn Drag.applied_to(self, shop: Shop) -> Shop {
  // A thing keeps its exact place in any direction that it wasn't pushed in, unless it's turned.
  claim every i, was in shop.items {
    result.items.get(i) is some(now)
      and if @turned_to is none or @thing != :item(was.id) {
        (@dx != 0 or now.x == was.x) and (@dy != 0 or now.y == was.y)
      }
  }

  var moved = copy shop
  match @thing {
    :item(id) => {
      planned = shop.item(id) else return shop
      item = Item { ..planned, heading: @turned_to else planned.heading }
      others = shop.items.filter(other => other.id != id).map(other => other.body())
      x = pushed(item.body().x, @dx, others.map(other => other.x), @units)
      y = pushed(item.body().y, @dy, others.map(other => other.y), @units)
      moved.put(shop.moved(item, x, y))
    }
    :door(id) => {
      door = shop.door(id) else return shop
      distance = if door.wall.runs_left_right { @dx } else { @dy }
      if distance == 0 { return shop }
      moved.put_door(shop.slid(door, @units.snap(door.offset + distance)))
    }
  }

  moved
}

// Things stop on the grid, or against a neighbor's edge if that's as near. Otherwise a table whose
// size is off the grid could never be pushed up to a saw.
fn pushed(from: Span, distance: Int, neighbors: [Span], units: Units) -> Int {
  if distance == 0 { return from.low }
  place = from.shifted(distance)
  touching = neighbors.flat_map(other => [other.high, other.low - place.size()])
  near = touching.filter(low => (low - place.low).abs() <= units.step / 2)
  near.min_by(low => (low - place.low).abs()) else units.snap(place.low)
}
