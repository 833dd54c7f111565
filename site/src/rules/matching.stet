// What a typed figure means. The page shows lengths rounded and checks them exactly, so a 34 in saw
// that's shown as 86.4 cm is a hair lower than a table of 86.4 cm. Here, heights and widths that
// are shown as the same figure are made to match.
import ./garage { Door }
import ./item { Extent, Height, Item, greatest_height, largest_extent, smallest_extent }
import ./lane { Board }
import ./length { Units, centimeter, inch, millimeter, sixteenth }
import ./shop { Shop }

// What a field measures, which decides the lengths that it takes and what a figure in it means.
pub type Measure { pub readonly least: Int, pub readonly most: Int, meaning: Meaning }

// The last three have the lengths that a figure may be meant to match.
type Meaning =
  | as_typed
  | position
  | height(others: List<Int>)
  | widest_board(widths: List<Int>)
  | board_width(limits: List<Int>)

pub fn Measure.between(least: Int, most: Int) -> Measure {
  Measure { least, most, meaning: :as_typed }
}

pub fn Measure.extent() -> Measure { Measure.between(smallest_extent, largest_extent) }

// A thing's distance from a wall, which Roll out may have given.
pub fn Measure.position(size: Int, room: Int) -> Measure {
  Measure { least: 0, most: max(0, room - size), meaning: :position }
}

pub fn Measure.height(surface: Surface, shop: Shop) -> Measure {
  others = match surface {
    :top(item) | :underside(item) => shop.heights(but_item: item.id)
    :sill(door) => shop.heights(but_door: door.id)
  }

  least = if surface is :top(_) { smallest_extent } else { 0 }
  Measure { least, most: greatest_height, meaning: :height(others) }
}

pub fn Measure.widest_board(board: Board) -> Measure {
  Measure { ..Measure.extent(), meaning: :widest_board([board.width]) }
}

pub fn Measure.board_width(shop: Shop) -> Measure {
  limits = shop.machines().map(machine => Int(machine.widest_board))
  Measure { ..Measure.extent(), meaning: :board_width(limits) }
}

// The length that's meant by what was typed, or none if that won't do.
pub fn Measure.read(self, text: Str, units: Units) -> Int? {
  typed = try units.read(text)
  if not @allows(typed) { return none }
  match @meaning {
    :as_typed | :position => typed
    :height(others) => meant_as_height(units, typed, others.filter(other => @allows(other)))
    :widest_board(widths) => meant_as_limit(units, typed, widths)
    :board_width(limits) => meant_as_width(units, typed, limits)
  }
}

fn Measure.allows(self, length: Int) -> Bool { @least <= length <= @most }

// Whether the figure that's already shown for a length is read afresh when it's entered. The length
// may be a hair off one that it's meant to match, or off the position that Roll out gave.
pub fn Measure.is_read_again(self, length: Int, units: Units, was_retyped: Bool) -> Bool {
  match @meaning {
    :as_typed => false
    :position => was_retyped
    :height(others) | :widest_board(others) | :board_width(others) =>
      others.any(other => units.as_shown(other) == units.as_shown(length))
  }
}

// What someone means by a typed height. If it's how one of `others` is shown, they mean just that.
// Otherwise a table typed as 86.4 cm would be higher than a 34 in saw, which is shown as 86.4 cm.
fn meant_as_height(units: Units, typed: Int, others: [Int]) -> Int {
  others.filter(other => units.as_shown(other) == typed).min() else typed
}

// The same for a machine's widest board, which also has to match boards that are chosen later. So
// 33 cm means at least the 13 in that's shown as 33 cm.
fn meant_as_limit(units: Units, typed: Int, widths: [Int]) -> Int {
  claim every count: Int {
    if is_shown_as(units, count * sixteenth, typed) { count * sixteenth <= result }
  }

  claim every width in widths {
    if is_shown_as(units, width, typed) { width <= result }
  }

  claim result == typed or is_shown_as(units, result, typed)

  readings_of(units, typed, widths).max() else typed
}

// The same for a board's width, which also has to match machines that are added later.
fn meant_as_width(units: Units, typed: Int, limits: [Int]) -> Int {
  claim every count: Int {
    if is_shown_as(units, count * sixteenth, typed) { result <= count * sixteenth }
  }

  claim every limit in limits {
    if is_shown_as(units, limit, typed) { result <= limit }
  }

  claim result == typed or is_shown_as(units, result, typed)

  readings_of(units, typed, limits).min() else typed
}

// Whether a length is written as a figure, which is so if that's the nearest, or is above in a tie.
spec fn is_shown_as(units: Units, length: Int, figure: Int) -> Bool {
  unit = if units == :imperial { inch / 16 } else { centimeter / 10 }
  figure % unit == 0 and -unit <= 2 * (length - figure) < unit
}

// What a typed figure could stand for: those of `others` that are shown so, or else itself, and the
// length in sixteenths that is.
fn readings_of(units: Units, typed: Int, others: [Int]) -> List<Int> {
  var readings = others.filter(other => units.as_shown(other) == typed)
  if readings.is_empty() { readings.push(typed) }
  in_sixteenths = Units.imperial.as_shown(typed)
  if units.as_shown(in_sixteenths) == typed { readings.push(in_sixteenths) }
  readings
}

// Something that a board may pass over or under, whose height can be typed.
pub type Surface = top(Item) | underside(Item) | sill(Door)

// The height that's in its field. A top's is measured from the underside.
pub fn Surface.height(self) -> Int {
  match self {
    :top(item) => item.height
    :underside(item) => item.off_floor
    :sill(door) => door.sill
  }
}

// The plan with a surface at a typed height, which all that has the same figure then has too.
pub fn with_height(shop: Shop, surface: Surface, height: Height) -> Shop {
  var changed = leveled_to(shop, height)
  match surface {
    :top(item) => changed.put(Item { ..item, height })
    :underside(item) => changed.put(Item { ..item, off_floor: height })
    :sill(door) => changed.put_door(Door { ..door, sill: height })
  }

  changed
}

// It takes both units, so that a plan comes out the same whichever is in use.
fn look_alike(one: Int, other: Int) -> Bool {
  claim if result { (one - other).abs() < millimeter }

  Units.imperial.as_shown(one) == Units.imperial.as_shown(other)
    and Units.metric.as_shown(one) == Units.metric.as_shown(other)
}

// Nothing is lifted off the floor, or put down on it.
fn level(height: Int, heights: [Int]) -> Int {
  if height == 0 or heights.has(height) { return height }
  heights.filter(other => other > 0 and look_alike(other, height)).min() else height
}

// The item with its top and its underside at whichever of `heights` they look like.
pub fn leveled_item(item: Item, heights: [Int]) -> Item {
  // Nothing else changes, and the plan shows the same figures for it.
  claim result == Item { ..item, off_floor: result.off_floor, height: result.height }
  claim look_alike(result.off_floor, item.off_floor)
  claim look_alike(result.table_height(), item.table_height())

  // A thing on the floor ends up level with one of the heights that it looked like.
  claim every other: Extent {
    if item.off_floor == 0
        and other <= greatest_height
        and heights.has(other)
        and look_alike(other, item.height) {
      heights.has(result.table_height())
    }
  }

  off_floor = Height.of(level(item.off_floor, heights)) else return item
  height = Height.of(level(item.table_height(), heights) - off_floor) else return item
  Item { ..item, off_floor, height }
}

pub fn leveled_door(door: Door, heights: [Int]) -> Door {
  claim result == Door { ..door, sill: result.sill } and look_alike(result.sill, door.sill)

  Door { ..door, sill: Height.of(level(door.sill, heights)) else door.sill }
}

// Brings everything that looks like one of a plan's heights to that height. A plan that was saved
// before new things were leveled may have two heights with one figure.
fn leveled_to(shop: Shop, height: Int) -> Shop {
  if not shop.heights().has(height) { return shop }
  var leveled = copy shop
  for item in shop.items { leveled.put(leveled_item(item, [height])) }

  for door in shop.garage.doors {
    if look_alike(door.sill, height) { leveled.put_door(leveled_door(door, [height])) }
  }

  leveled
}
