// Makes heights that are shown as the same figure exactly equal. A 34 in saw is shown as 86.4 cm,
// but is a hair lower than a table that was typed as that.
import ./garage { Door }
import ./item { Extent, Height, Item, greatest_height }
import ./length { Units, millimeter }
import ./shop { Shop }

// It takes both units, so that a plan comes out the same whichever is in use.
fn look_alike(one: Int, other: Int) -> Bool {
  claim if result { (one - other).abs() < millimeter }

  Units.imperial.as_shown(one) == Units.imperial.as_shown(other)
    and Units.metric.as_shown(one) == Units.metric.as_shown(other)
}

// Nothing is lifted off the floor, or put down on it.
fn level(height: Int, heights: [Int]) -> Int {
  if height == 0 or heights.has(height) { return height }
  heights.filter(other => other > 0 and look_alike(other, height)).min() else height
}

// The item with its top and its underside at whichever of `heights` they look like.
pub fn leveled_item(item: Item, heights: [Int]) -> Item {
  // Nothing else changes, and the plan shows the same figures for it.
  claim result == Item { ..item, off_floor: result.off_floor, height: result.height }
  claim look_alike(result.off_floor, item.off_floor)
  claim look_alike(result.table_height(), item.table_height())

  // A thing on the floor ends up level with one of the heights that it looked like.
  claim every other: Extent {
    if item.off_floor == 0
        and other <= greatest_height
        and heights.has(other)
        and look_alike(other, item.height) {
      heights.has(result.table_height())
    }
  }

  off_floor = Height.of(level(item.off_floor, heights)) else return item
  height = Height.of(level(item.table_height(), heights) - off_floor) else return item
  Item { ..item, off_floor, height }
}

pub fn leveled_door(door: Door, heights: [Int]) -> Door {
  claim result == Door { ..door, sill: result.sill } and look_alike(result.sill, door.sill)

  Door { ..door, sill: Height.of(level(door.sill, heights)) else door.sill }
}

// Brings everything that looks like one of a plan's heights to that height. A plan that was saved
// before new things were leveled may have two heights with one figure.
pub fn leveled_to(shop: Shop, height: Int) -> Shop {
  if not shop.heights().has(height) { return shop }
  var leveled = copy shop
  for item in shop.items { leveled.put(leveled_item(item, [height])) }

  for door in shop.garage.doors {
    if look_alike(door.sill, height) { leveled.put_door(leveled_door(door, [height])) }
  }

  leveled
}
