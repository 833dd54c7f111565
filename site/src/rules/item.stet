// A machine, a bench or anything else that takes up space, and the blocks that it fills.
import ./catalog { Kind, Percent }
import ./geometry { Block, Point, Span, span }
import ./length { centimeter, inch, meter }

pub const largest_room = 15 * meter
pub const smallest_extent = 2 * centimeter
pub const largest_extent = 6 * meter
pub const greatest_height = 3 * meter
pub const longest_name = 60

pub type Position = Int where 0 <= it <= largest_room
pub type Extent = Int where smallest_extent <= it <= largest_extent
pub type Height = Int where 0 <= it <= greatest_height
pub type Name = Text where 1 <= it.size <= longest_name

// A direction on the plan, in clockwise order.
pub table Heading | runs_left_right: Bool | is_forward: Bool {
  right           | true                  | true
  down            | false                 | true
  left            | true                  | false
  up              | false                 | false
}

pub fn Heading.turned(self) -> Heading { Heading.all[(Int(self) + 1) % 4] }

// `x` and `y` are the top left corner on the plan. `length` runs the way that it's heading, which
// for a machine is the way that boards feed. `height` is to the table, measured from the underside.
pub data Item {
  key id: Int,
  kind: Kind,
  name: Name,
  x: Position = 0,
  y: Position = 0,
  heading: Heading = :right,
  length: Extent,
  width: Extent,
  height: Height,
  off_floor: Height = 0,
  has_wheels: Bool = false,
  // The rest only matter for a machine.
  head_height: Height = 0,
  widest_board: Extent = 12 * inch,
  stands_left: Bool = true,
}

pub fn Item.is_machine(self) -> Bool { @kind.is_machine() }

pub fn Item.size_x(self) -> Extent {
  if @heading.runs_left_right { @length } else { @width }
}

pub fn Item.size_y(self) -> Extent {
  if @heading.runs_left_right { @width } else { @length }
}

pub fn Item.table_height(self) -> Int { @off_floor + @height }

// Its top left corner, on the floor.
pub fn Item.place(self) -> Point { Point { x: @x, y: @y, z: 0 } }

// The spec functions below say where an item is, from its measurements alone. They share no code
// with the blocks that are held to them.

// How far past the item's infeed end a point is.
pub spec fn Item.along(self, point: Point) -> Int {
  match @heading {
    :right => point.x - @x
    :down => point.y - @y
    :left => @x + @length - 1 - point.x
    :up => @y + @length - 1 - point.y
  }
}

// How far in from the operator's side a point is. Left and right are as a board travels.
pub spec fn Item.across(self, point: Point) -> Int {
  from_left = match @heading {
    :right => point.y - @y
    :down => @x + @width - 1 - point.x
    :left => @y + @width - 1 - point.y
    :up => point.x - @x
  }

  if @stands_left { from_left } else { @width - 1 - from_left }
}

// Whether a point is within the item's outline on the plan, at any height.
pub spec fn Item.covers(self, point: Point) -> Bool {
  0 <= @along(point) < @length and 0 <= @across(point) < @width
}

spec fn Item.is_in_body(self, point: Point) -> Bool {
  @covers(point) and 0 <= point.z - @off_floor < @height
}

spec fn Item.is_in_head(self, point: Point) -> Bool {
  build = @kind.build else return false
  (along, across) = (build.head_along, build.head_across)
  @length * along.0 / 100 <= @along(point) < @length * along.1 / 100
    and @width * across.0 / 100 <= @across(point) < @width * across.1 / 100
    and 0 <= point.z - @off_floor - @height < @head_height
}

pub spec fn Item.fills(self, point: Point) -> Bool { @is_in_body(point) or @is_in_head(point) }

// Whether a thing has only been slid, and not turned or changed in any other way.
pub spec fn is_slid_from(spot: Item, pose: Item) -> Bool {
  spot == Item { ..pose, x: spot.x, y: spot.y }
}

pub fn Item.body(self) -> Block {
  claim every point: Point { result.has(point) == @is_in_body(point) }

  Block {
    x: span(@x, @x + @size_x()),
    y: span(@y, @y + @size_y()),
    z: span(@off_floor, @table_height()),
  }
}

// What stands above a machine's table. For anything else it's an empty block.
pub fn Item.head(self) -> Block {
  claim every point: Point { result.has(point) == @is_in_head(point) }

  // A head never hangs over the table's edge, and it can't vanish however small the machine is.
  claim every point: Point {
    if result.has(point) { @covers(point) }
  }

  claim result.is_empty() == (not @is_machine() or @head_height == 0)

  top = @table_height()
  build = @kind.build else return Block { ..@body(), z: span(top, top) }
  @block(
    share(@length, build.head_along),
    share(@width, build.head_across),
    span(top, top + @head_height),
  )
}

pub fn Item.overlaps(self, block: Block) -> Bool {
  claim result == any point: Point { @fills(point) and block.has(point) }

  prove if @body().overlaps(block) { @fills(@body().common(block).corner()) }
  prove if @head().overlaps(block) { @fills(@head().common(block).corner()) }
  @body().overlaps(block) or @head().overlaps(block)
}

pub fn Item.bumps(self, other: Item) -> Bool {
  claim result == any point: Point { @fills(point) and other.fills(point) }

  @overlaps(other.body()) or @overlaps(other.head())
}

// Places a block that's measured from the item's infeed end and from its operator's side.
pub fn Item.block(self, along: Span, across: Span, z: Span) -> Block {
  from_left = if @stands_left { across } else { mirrored(across, @width) }
  (x, y) = match @heading {
    :right => (along, from_left)
    :down => (mirrored(from_left, @width), along)
    :left => (mirrored(along, @length), mirrored(from_left, @width))
    :up => (from_left, mirrored(along, @length))
  }

  Block { x: x.shifted(@x), y: y.shifted(@y), z }
}

fn mirrored(part: Span, whole: Int) -> Span { span(whole - part.high, whole - part.low) }

pub fn share(whole: Int, part: (Percent, Percent)) -> Span {
  span(whole * part.0 / 100, whole * part.1 / 100)
}

// The sizes that a new item starts with are those of common models, in inches.
table usual_size(kind: Kind) -> (Int, Int, Int) {
  :table_saw      => (30, 44, 34)
  :planer         => (30, 22, 37)
  :jointer        => (48, 20, 32)
  :bandsaw        => (22, 28, 43)
  :miter_saw      => (60, 26, 38)
  :router_table   => (32, 24, 36)
  :drum_sander    => (24, 32, 36)
  :workbench      => (72, 26, 36)
  :outfeed_table  => (36, 44, 34)
  :cart           => (32, 20, 30)
  :tool_chest     => (28, 18, 42)
  :drill_press    => (20, 22, 66)
  :dust_collector => (32, 22, 72)
  :shelves        => (48, 18, 72)
  :lumber_rack    => (96, 14, 30)
  :water_heater   => (24, 24, 60)
  :post           => (6, 6, 96)
  :car            => (180, 72, 58)
}

// The height of the head above the table, and the widest board, in inches.
table usual_capacity(kind: Kind) -> (Int, Int) {
  :table_saw    => (3, 48)
  :planer       => (16, 13)
  :jointer      => (5, 8)
  :bandsaw      => (29, 24)
  :miter_saw    => (22, 14)
  :router_table => (4, 16)
  :drum_sander  => (14, 16)
  _             => (0, 12)
}

pub fn Item.new(id: Int, kind: Kind) -> Item {
  (length, width, height) = usual_size(kind)
  (head_height, widest_board) = usual_capacity(kind)
  Item {
    id,
    kind,
    name: kind.label,
    length: length * inch,
    width: width * inch,
    height: height * inch,
    off_floor: if kind == :lumber_rack { 48 * inch } else { 0 },
    has_wheels: kind is :cart | :tool_chest | :dust_collector | :car,
    head_height: head_height * inch,
    widest_board: widest_board * inch,
  }
}
