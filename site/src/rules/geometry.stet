// The geometry that everything else is built on: upright boxes that are square to the walls.
//
// Seen from above, x runs to the right and y runs down the plan. z is the height above the floor.

// The ticks from `low` up to `high`, leaving out `high` itself. So two spans that only touch don't
// overlap, and a board slides across a table that's exactly level with it.
pub data Span { low: Int, high: Int }

pub fn span(low: Int, high: Int) -> Span { Span { low, high } }

pub fn Span.size(self) -> Int { max(0, @high - @low) }

pub fn Span.middle(self) -> Int { (@low + @high).floor_div(2) }

pub fn Span.has(self, at: Int) -> Bool { @low <= at < @high }

pub fn Span.overlaps(self, other: Span) -> Bool { max(@low, other.low) < min(@high, other.high) }

pub fn Span.common(self, other: Span) -> Span { span(max(@low, other.low), min(@high, other.high)) }

pub fn Span.shifted(self, distance: Int) -> Span { span(@low + distance, @high + distance) }

pub fn Span.grown(self, each_end: Int) -> Span { span(@low - each_end, @high + each_end) }

pub data Point { x: Int, y: Int, z: Int }

pub data Block { x: Span, y: Span, z: Span }

pub fn Block.has(self, point: Point) -> Bool {
  @x.has(point.x) and @y.has(point.y) and @z.has(point.z)
}

pub fn Block.is_empty(self) -> Bool { not @overlaps(self) }

pub fn Block.overlaps(self, other: Block) -> Bool {
  // Two blocks overlap exactly when some point is inside both.
  claim if result {
    @has(@common(other).corner()) and other.has(@common(other).corner())
  }

  claim every point: Point {
    if @has(point) and other.has(point) { result }
  }

  @x.overlaps(other.x) and @y.overlaps(other.y) and @z.overlaps(other.z)
}

pub fn Block.common(self, other: Block) -> Block {
  Block { x: @x.common(other.x), y: @y.common(other.y), z: @z.common(other.z) }
}

pub fn Block.corner(self) -> Point { Point { x: @x.low, y: @y.low, z: @z.low } }

pub fn Block.floor_area(self) -> Int { @x.size() * @y.size() }

// What's left of the block once `hole` is cut out of it, in pieces that don't overlap.
pub fn Block.without(self, hole: Block) -> List<Block> {
  claim every point: Point {
    result.any(piece => piece.has(point)) == (@has(point) and not hole.has(point))
  }

  claim every point: Point { layers(result, point) <= 1 }
  claim if hole.z == @z { result.all(piece => piece.z == @z) }

  if not @overlaps(hole) { return [self] }
  cut = @common(hole)
  pieces = [
    Block { ..self, x: span(@x.low, cut.x.low) },
    Block { ..self, x: span(cut.x.high, @x.high) },
    Block { x: cut.x, y: span(@y.low, cut.y.low), z: @z },
    Block { x: cut.x, y: span(cut.y.high, @y.high), z: @z },
    Block { ..cut, z: span(@z.low, cut.z.low) },
    Block { ..cut, z: span(cut.z.high, @z.high) },
  ]

  pieces.filter(piece => not piece.is_empty())
}

// What's left of `blocks` once all of `holes` are cut out of them.
pub fn carve(blocks: [Block], holes: [Block]) -> List<Block> {
  claim every point: Point {
    is_in(result, point) == (is_in(blocks, point) and not is_in(holes, point))
  }

  // Cutting never makes pieces overlap, and cutting flat shapes leaves flat ones.
  claim every point: Point { layers(result, point) <= layers(blocks, point) }
  claim if are_flat(blocks) and are_flat(holes) { are_flat(result) }

  var left: List<Block> = blocks
  for hole in holes { left = all_without(left, hole) }

  left
}

fn all_without(blocks: [Block], hole: Block) -> List<Block> {
  claim every point: Point {
    is_in(result, point) == (is_in(blocks, point) and not hole.has(point))
  }

  claim every point: Point { layers(result, point) <= layers(blocks, point) }
  claim if are_flat(blocks) and are_flat([hole]) { are_flat(result) }

  var left = List<Block>()
  for at, block in blocks {
    // What's left is the blocks so far, without the hole.
    invariant every point: Point {
      is_in(left, point) == (is_in(blocks[..at], point) and not hole.has(point))
    }

    left.append(block.without(hole))
  }

  left
}

pub fn is_in(blocks: [Block], point: Point) -> Bool { blocks.any(block => block.has(point)) }

// How many of the blocks a point is in.
pub spec fn layers(blocks: [Block], point: Point) -> Int { blocks.count(block => block.has(point)) }

// Whether the blocks lie on the floor, and are one tick thick.
pub spec fn are_flat(blocks: [Block]) -> Bool { blocks.all(block => block.z == span(0, 1)) }
