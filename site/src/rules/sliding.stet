// Where something can be slid to without running into anything. Nothing is tried place by place.
// The places that each obstacle rules out are cut from the rest, so none is missed however tight.
//
// A place is a point on the floor, and a set of them is a list of flat blocks. The parts of what's
// being slid are given as they would be if its place were the origin.
import ./geometry { Block, Point, Span, carve, is_in, span }

spec fn would_overlap(part: Span, at: Int, other: Span) -> Bool {
  max(part.low + at, other.low) < min(part.high + at, other.high)
}

// Whether a part would be in an obstacle, once it had been slid to a place.
pub spec fn would_hit(part: Block, place: Point, obstacle: Block) -> Bool {
  would_overlap(part.x, place.x, obstacle.x)
    and would_overlap(part.y, place.y, obstacle.y)
    and would_overlap(part.z, 0, obstacle.z)
}

// Those of the places at which the part isn't in any obstacle.
pub fn clear_places(places: [Block], part: Block, obstacles: [Block]) -> List<Block> {
  claim every place: Point {
    if place.z == 0 {
      is_in(result, place)
        == (is_in(places, place) and not obstacles.any(it => would_hit(part, place, it)))
    }
  }

  claim every place: Point {
    if is_in(result, place) { is_in(places, place) }
  }

  if part.is_empty() { return places }
  level_with = obstacles.filter(it => not it.is_empty() and it.z.overlaps(part.z))
  carve(places, level_with.map(it => Block {
    x: span(it.x.low - part.x.high + 1, it.x.high - part.x.low),
    y: span(it.y.low - part.y.high + 1, it.y.high - part.y.low),
    z: span(0, 1),
  }))
}

spec fn is_between(at: Int, one: Int, other: Int) -> Bool {
  min(one, other) <= at <= max(one, other)
}

// The place in each block that's nearest to a point, however the distance is measured.
pub fn nearest_in_each(places: [Block], to: Point) -> List<Point> {
  claim every place in result { is_in(places, place) }
  claim if result.is_empty() {
    every place: Point { not is_in(places, place) }
  }

  claim every place: Point {
    if is_in(places, place) {
      result.any(it => is_between(it.x, to.x, place.x) and is_between(it.y, to.y, place.y))
    }
  }

  places.filter(block => not block.is_empty()).map(block => Point {
    x: to.x.clamp(block.x.low, block.x.high - 1),
    y: to.y.clamp(block.y.low, block.y.high - 1),
    z: block.z.low,
  })
}
