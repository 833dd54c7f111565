type Small = Int where 0 <= it <= 6

data Sketch { x: (Small, Small), y: (Small, Small), z: (Small, Small) }

fn Sketch.block(self) -> Block {
  Block { x: span(@x.0, @x.1), y: span(@y.0, @y.1), z: span(@z.0, @z.1) }
}

test "blocks that only touch don't overlap" {
  table_top = Block { x: span(0, 10), y: span(0, 10), z: span(0, 34) }
  expect not table_top.overlaps(Block { ..table_top, z: span(34, 36) })
  expect table_top.overlaps(Block { ..table_top, z: span(33, 35) })
}

test "carving leaves each point in one piece at most" (whole: Sketch, holes: List<Sketch>) {
  pieces = carve([whole.block()], holes.map(hole => hole.block()))
  for i, piece in pieces { expect not pieces[..i].any(other => other.overlaps(piece)) }
}
