// Looks down on blocks from an angle, with no perspective.
import ../rules/geometry { Block, Span }
import ../rules/length { inch }

const tilt_degrees = 36.0

// `sine` and `cosine` are of the angle that the garage has been turned by. At 0, it's seen from
// beyond the plan's bottom wall.
pub type Camera { sine: F64, cosine: F64 }

pub fn Camera.new(degrees: Int) -> Camera {
  angle = F64(degrees).to_radians()
  Camera { sine: angle.sin(), cosine: angle.cos() }
}

// Where a point is drawn, in inches.
pub fn Camera.project(self, x: Int, y: Int, z: Int) -> (F64, F64) {
  across = F64(x) * @cosine - F64(y) * @sine
  toward = F64(x) * @sine + F64(y) * @cosine
  tilt = tilt_degrees.to_radians()
  (across / F64(inch), (toward * tilt.sin() - F64(z) * tilt.cos()) / F64(inch))
}

// Whether the camera is on the side where x is high, and then the same for y.
pub fn Camera.sides(self) -> (Bool, Bool) { (@sine >= 0.0, @cosine >= 0.0) }

// The positions of the blocks, in an order that draws each one after those that it hides.
pub fn Camera.back_to_front(self, blocks: [Block]) -> List<Size> {
  outlines = blocks.map(block => @outline(block))
  hidden = List.filled_by(blocks.size, front => {
    List
      .filled_by(blocks.size, back => back)
      .filter(
        back => outlines[front].overlaps(outlines[back]) and @is_behind(blocks[back], blocks[front])
      )
  })

  var order = List<Size>(), is_seen = List.filled(blocks.size, false)
  for at in 0..blocks.size { visit(at, hidden, edit is_seen, edit order) }

  order
}

// Blocks can hide each other in a ring, which is broken wherever the search comes back round.
fn visit(at: Int, hidden: [List<Int>], edit is_seen: List<Bool>, edit order: List<Size>) {
  if is_seen[at] { return }
  is_seen[at] = true
  for back in hidden[at] { visit(back, hidden, edit is_seen, edit order) }

  order.push(at)
}

fn Camera.is_behind(self, back: Block, front: Block) -> Bool {
  (sees_high_x, sees_high_y) = @sides()
  back.z.high <= front.z.low
    or (if sees_high_x { back.x.high <= front.x.low } else { front.x.high <= back.x.low })
    or (if sees_high_y { back.y.high <= front.y.low } else { front.y.high <= back.y.low })
}

// A block is drawn as a hexagon, which is given by how far it extends square to each pair of sides.
data Outline { first: Range, second: Range, third: Range }
data Range { low: F64, high: F64 }

fn Camera.outline(self, block: Block) -> Outline {
  rise = tilt_degrees.to_radians().tan()
  Outline {
    first: range_of(block.x, @cosine, block.y, -@sine),
    second: range_of(block.y, rise, block.z, -@cosine),
    third: range_of(block.x, rise, block.z, -@sine),
  }
}

fn range_of(a: Span, a_weight: F64, b: Span, b_weight: F64) -> Range {
  middle = F64(a.low + a.high) * a_weight + F64(b.low + b.high) * b_weight
  reach = F64(a.size()) * a_weight.abs() + F64(b.size()) * b_weight.abs()
  Range { low: middle - reach, high: middle + reach }
}

fn Range.overlaps(self, other: Range) -> Bool { @low < other.high and other.low < @high }

fn Outline.overlaps(self, other: Outline) -> Bool {
  @first.overlaps(other.first) and @second.overlaps(other.second) and @third.overlaps(other.third)
}
