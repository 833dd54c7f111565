// The spots where a machine could stand and take a board. None is missed, however tight the fit.
import ./geometry { Block, Point, is_in }
import ./item { Item, is_slid_from }
import ./lane { Board, BoardLength, Lane, Room, endless }
import ./length { Units, foot }
import ./placing { free_places, is_free }
import ./shop { Shop, StandingRoom }
import ./sliding { clear_places, nearest_in_each, would_hit }

part proofs/spots

// A machine is only turned round if that saves moving it this far.
const turning_cost = 3 * foot

// The board and the operator have to miss the `solids`, and the machine has to be free.
pub data Search { shop: Shop, board: Board, solids: List<Block>, keep_clear: List<Block> }

pub spec fn Search.suits(self, spot: Item, length: BoardLength) -> Bool {
  lane = Lane(spot, @board, @shop.standing_room)
  is_free(@shop, spot, @keep_clear) and not @solids.any(block => lane.is_blocked_by(block, length))
}

// Every place that the machine could be slid to, and take a board of this length.
fn Search.places(self, pose: Item, length: BoardLength) -> List<Block> {
  claim every spot: Item {
    if is_slid_from(spot, pose) { is_in(result, spot.place()) == @suits(spot, length) }
  }

  claim every place: Point {
    if is_in(result, place) {
      0 <= place.x <= @shop.garage.width and 0 <= place.y <= @shop.garage.depth and place.z == 0
    }
  }

  at_origin = Item { ..pose, x: 0, y: 0 }
  lane = Lane(at_origin, @board, @shop.standing_room)
  free = free_places(@shop, pose, @keep_clear)
  feedable = clear_places(free, lane.path(length), @solids)
  places = clear_places(feedable, lane.standing_room, @solids)
  prove every spot: Item {
    if is_slid_from(spot, pose) { is_in(places, spot.place()) == @suits(spot, length) }
  } by {
    lane_slides_along(at_origin, spot, @board, @shop.standing_room, length)
  }

  places
}

// The longest board that the machine takes at any place that it could be slid to.
pub fn Search.longest(self, pose: Item) -> Room {
  claim every length: BoardLength {
    (length <= result) == any spot: Item { is_slid_from(spot, pose) and @suits(spot, length) }
  }

  at_origin = Item { ..pose, x: 0, y: 0 }
  lane = Lane(at_origin, @board, @shop.standing_room)
  places = @places(pose, 1)
  longest = longest_among(places, lane, @solids)
  prove every length: BoardLength {
    every spot: Item {
      if is_slid_from(spot, pose) {
        @suits(spot, length) == feeds_at(spot.place(), places, lane, @solids, length)
      }
    }
  } by {
    lane_slides_along(at_origin, spot, @board, @shop.standing_room, length)
    lane_slides_along(at_origin, spot, @board, @shop.standing_room, 1)
  }

  prove every length: BoardLength {
    every place: Point {
      if feeds_at(place, places, lane, @solids, length) {
        @suits(Item { ..pose, x: place.x, y: place.y }, length)
      }
    }
  }

  longest
}

spec fn feeds_at(
  place: Point,
  places: [Block],
  lane: Lane,
  solids: [Block],
  length: BoardLength,
) -> Bool {
  is_in(places, place) and not solids.any(it => would_hit(lane.path(length), place, it))
}

// The longest path that misses the solids once it's slid to one of the places.
fn longest_among(all: [Block], lane: Lane, solids: [Block]) -> Room {
  proved require every place: Point {
    if is_in(all, place) { place.z == 0 }
  }

  claim every length: BoardLength {
    (length <= result) == any place: Point { feeds_at(place, all, lane, solids, length) }
  }

  // A longer board only fits where a shorter one does, so each length that fits leaves fewer
  // places.
  var places: List<Block> = all, fits: Room = 0, at_most: Room = endless
  while fits < at_most {
    invariant every place: Point {
      is_in(places, place)
        == (is_in(all, place) and (fits == 0 or feeds_at(place, all, lane, solids, fits)))
    }

    invariant fits == 0 or not has_none(places)
    invariant every place: Point {
      at_most == endless or not feeds_at(place, all, lane, solids, at_most + 1)
    }

    length = (fits + at_most + 1) / 2
    left = clear_places(places, lane.path(length), solids)
    if has_none(left) { at_most = length - 1 } else { (fits, places) = (length, left) }
  }

  fits
}

fn has_none(places: [Block]) -> Bool {
  claim result == not any place: Point { is_in(places, place) }

  prove every block in places { block.is_empty() or is_in(places, block.corner()) }
  places.all(block => block.is_empty())
}

// The machine, slid to a place that's near and that suits the sample board.
pub fn Search.nearest_spot(self, pose: Item, units: Units) -> Item? {
  claim if result is some(spot) { is_slid_from(spot, pose) and @suits(spot, @board.length) }
  claim if result is none {
    every spot: Item {
      not (is_slid_from(spot, pose) and @suits(spot, @board.length))
    }
  }

  places = @places(pose, @board.length)
  start = pose.place()
  nearest = try nearest_in_each(places, start).min_by(place => distance(start, place))
  place = on_grid(nearest, start, places, units.step)
  Item { ..pose, x: place.x, y: place.y }
}

// How far a machine has to go. Each turn, or change of side, counts as going further.
pub fn effort(from: Point, to: Point, turns: Int) -> Int {
  distance(from, to) + turns * turning_cost
}

fn distance(from: Point, to: Point) -> Int { (to.x - from.x).abs() + (to.y - from.y).abs() }

// Goes on to the next line of the grid where there's room, so that a spot is easy to measure.
fn on_grid(place: Point, from: Point, places: [Block], step: Int) -> Point {
  claim result == place or is_in(places, result)

  (x, y) = (onward(from.x, place.x, step), onward(from.y, place.y, step))
  rounder = [Point { ..place, x, y }, Point { ..place, x }, Point { ..place, y }]
  rounder.first_where(it => it != place and is_in(places, it)) else place
}

fn onward(from: Int, to: Int, step: Int) -> Int {
  if to > from {
    to.ceil_div(step) * step
  } else if to < from {
    to.floor_div(step) * step
  } else {
    to
  }
}
