// The room and its doors. Everything outside the room counts as solid, except for the passage
// through each door that boards may use.
import ./geometry { Block, Point, Span, carve, is_in, span }
import ./item { Extent, Height, Name, Position, largest_room }
import ./length { foot, inch, meter }

pub const smallest_room = 2 * meter

// This is only for the drawings.
pub const wall_thickness = 5 * inch

// The solid outside goes on for further than any board can reach.
const far = 100 * meter

pub type RoomSize = Int where smallest_room <= it <= largest_room

// The walls are named by where they're drawn on the plan.
pub table Wall | label: Str    | runs_left_right: Bool {
  top          | "top wall"    | true
  right        | "right wall"  | false
  bottom       | "bottom wall" | true
  left         | "left wall"   | false
}

pub table DoorKind | label: Str {
  garage_door      | "Garage door"
  side_door        | "Side door"
  window           | "Window"
}

// A window is a door whose sill is above the floor. `offset` is from the wall's top or left end,
// and `beyond` is how far the clear space goes, from the inside of the wall.
pub data Door {
  key id: Int,
  kind: DoorKind,
  name: Name,
  wall: Wall,
  offset: Position = 0,
  width: Extent,
  sill: Height = 0,
  height: Height,
  beyond: Position,
  is_open: Bool = true,
  allows_boards: Bool = true,
}

pub fn Door.new(id: Int, kind: DoorKind, wall: Wall) -> Door {
  (width, sill, height, beyond) = match kind {
    :garage_door => (9 * foot, 0, 7 * foot, 20 * foot)
    :side_door => (32 * inch, 0, 80 * inch, 6 * foot)
    :window => (3 * foot, 3 * foot, 3 * foot, 6 * foot)
  }

  Door { id, kind, name: kind.label, wall, width, sill, height, beyond }
}

pub fn Door.is_usable(self) -> Bool { @is_open and @allows_boards }

pub data Garage { width: RoomSize, depth: RoomSize, doors: List<Door> = [] }

// A solid piece of the outside. It's part of a wall, unless it's what closes off a door's passage.
pub data Barrier { block: Block, wall: Wall, door: Door? = none }

// The spec functions below say where a board may be, from the measurements alone. They share no
// code with the barriers that are held to them.

pub spec fn Garage.is_indoors(self, point: Point) -> Bool {
  0 <= point.x < @width and 0 <= point.y < @depth and 0 <= point.z
}

// How far past a wall's inner face a point is. It's negative on the room's side.
spec fn Garage.outward(self, wall: Wall, point: Point) -> Int {
  match wall {
    :top => -1 - point.y
    :right => point.x - @width
    :bottom => point.y - @depth
    :left => -1 - point.x
  }
}

// Whether a point is in line with a door's frame. A door that's wider than its wall ends with it.
spec fn Garage.is_framed(self, door: Door, point: Point) -> Bool {
  (along, end) = if door.wall is :top | :bottom { (point.x, @width) } else { (point.y, @depth) }
  0 <= along - door.offset < door.width and along < end and 0 <= point.z - door.sill < door.height
}

spec fn Garage.is_outside(self, door: Door, point: Point) -> Bool {
  @is_framed(door, point) and @outward(door.wall, point) >= 0
}

spec fn Garage.leads_to(self, door: Door, point: Point) -> Bool {
  door.is_open
    and door.allows_boards
    and @is_outside(door, point)
    and @outward(door.wall, point) < door.beyond
}

// Outside the room, a point needs a door that leads to it. If two doors have been put in the same
// place, both of them have to.
pub spec fn Garage.has_space_at(self, point: Point) -> Bool {
  @is_indoors(point)
    or (@doors.any(door => @leads_to(door, point))
      and @doors.all(door => @leads_to(door, point) or not @is_outside(door, point)))
}

// Whether a point is in front of a door as seen from above, and within a distance of its wall.
pub spec fn Garage.is_in_front_of(self, door: Door, distance: Int, point: Point) -> Bool {
  @is_framed(Door { ..door, sill: 0, height: 1 }, Point { ..point, z: 0 })
    and -distance <= @outward(door.wall, point) < 0
}

pub fn Garage.inside(self) -> Block {
  Block { x: span(0, @width), y: span(0, @depth), z: span(0, far) }
}

pub fn Garage.wall_length(self, wall: Wall) -> RoomSize {
  if wall.runs_left_right { @width } else { @depth }
}

// Places a block that's measured along a wall, and outward from its inner face.
pub fn Garage.block(self, wall: Wall, along: Span, outward: Span, z: Span) -> Block {
  backward = span(-outward.high, -outward.low)
  match wall {
    :top => Block { x: along, y: backward, z }
    :right => Block { x: outward.shifted(@width), y: along, z }
    :bottom => Block { x: along, y: outward.shifted(@depth), z }
    :left => Block { x: backward, y: along, z }
  }
}

// The part of the way out through a door that's between two distances from the wall.
pub fn Garage.passage(self, door: Door, from: Int, to: Int) -> Block {
  claim every point: Point {
    result.has(point) == (@is_framed(door, point) and from <= @outward(door.wall, point) < to)
  }

  along = span(door.offset, min(door.offset + door.width, @wall_length(door.wall)))
  @block(door.wall, along, span(from, to), span(door.sill, door.sill + door.height))
}

fn Garage.behind(self, wall: Wall) -> Block {
  along = if wall.runs_left_right { span(-far, @width + far) } else { span(0, @depth) }
  @block(wall, along, span(0, far), span(0, far))
}

pub fn Garage.barriers(self) -> List<Barrier> {
  // Nothing inside the room is solid.
  claim every point: Point {
    if @is_indoors(point) { not is_solid(result, point) }
  }

  // The only way out is through a door that's open and allows boards, as far as it's clear.
  claim every point: Point {
    if is_near(point) { is_solid(result, point) == not @has_space_at(point) }
  }

  @pieces_of(:top)
    + @pieces_of(:right)
    + @pieces_of(:bottom)
    + @pieces_of(:left)
    + @doors.map(door => @end_of(door))
}

fn Garage.pieces_of(self, wall: Wall) -> List<Barrier> {
  claim every point: Point {
    is_solid(result, point)
      == (@behind(wall).has(point) and not @doors.any(door => @passage(door, 0, far).has(point)))
  }

  holes = @doors.map(door => @passage(door, 0, far))
  carve([@behind(wall)], holes).map(block => Barrier { block, wall })
}

fn Garage.end_of(self, door: Door) -> Barrier {
  clear = if door.is_usable() { door.beyond } else { 0 }
  Barrier { block: @passage(door, clear, far), wall: door.wall, door }
}

fn is_solid(barriers: [Barrier], point: Point) -> Bool {
  barriers.any(barrier => barrier.block.has(point))
}

pub spec fn is_near(point: Point) -> Bool {
  -far <= point.x < far and -far <= point.y < far and 0 <= point.z < far
}
