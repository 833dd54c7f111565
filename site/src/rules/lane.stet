// The way that a board takes through a machine, and what one block does to it.
//
// The whole board has to pass the cutter. So it starts with its front end at the cutter, and
// finishes with its back end there, which takes its own length on each side.
import ./geometry { Block, Point, Span, span }
import ./item { Extent, Heading, Item }
import ./length { foot, inch, meter, millimeter }
import ./shop { StandingRoom }

// This is longer than the largest garage and the longest driveway together.
pub const endless = 40 * meter

// How far above the floor an operator's standing room goes.
pub const headroom = 78 * inch

pub const shortest_sample = 1 * foot
pub const longest_sample = 24 * foot
pub const thinnest_sample = 1 * millimeter
pub const thickest_sample = 12 * inch

pub type BoardLength = Int where 1 <= it <= endless
pub type Room = Int where 0 <= it <= endless
pub type SampleLength = Int where shortest_sample <= it <= longest_sample
pub type Thickness = Int where thinnest_sample <= it <= thickest_sample

pub data Board { length: SampleLength, width: Extent, thickness: Thickness }

// `cutter` is an x for a lane that runs left and right, and otherwise a y. `across` is the other
// one.
pub data Lane { heading: Heading, cutter: Room, across: Span, height: Span, standing_room: Block }
  where height.low < height.high

// The spec functions below say where a board and its operator are, from the machine's measurements
// alone. They share no code with the lanes that are held to them.

// The cutter is halfway along the table.
spec fn past_cutter(machine: Item, point: Point) -> Int {
  machine.along(point) - machine.length / 2
}

// How far in from the operator's side of the table the board begins. It's negative if it overhangs.
spec fn board_edge(machine: Item, board: Board) -> Int {
  machine.width * (machine.kind.build?.lane else 50) / 100 - board.width / 2
}

spec fn is_in_lane(machine: Item, board: Board, point: Point) -> Bool {
  0 <= machine.across(point) - board_edge(machine, board) < board.width
    and 0 <= point.z - machine.off_floor - machine.height < board.thickness
}

pub spec fn is_in_path(machine: Item, board: Board, length: Int, point: Point) -> Bool {
  is_in_lane(machine, board, point) and -length <= past_cutter(machine, point) < length
}

pub spec fn is_standing_at(machine: Item, board: Board, side: Int, point: Point) -> Bool {
  (along, across, edge) = (machine.along(point), machine.across(point), board_edge(machine, board))
  is_in_square = if machine.kind.build?.stance == :infeed {
    -side <= along < 0 and -side <= across - edge < 0
  } else {
    0 <= past_cutter(machine, point) + side / 2 < side and -side <= across - min(0, edge) < 0
  }

  is_in_square and 0 <= point.z < headroom
}

spec fn are_touching(a: Span, b: Span) -> Bool { a.low <= b.high and b.low <= a.high }

pub fn Lane.new(machine: Item, board: Board, standing_room: StandingRoom) -> Lane {
  // The board lies on the machine's table and feeds the way that the machine does.
  claim result.height == span(machine.table_height(), machine.table_height() + board.thickness)
  claim result.across.size() == board.width and result.heading == machine.heading

  // There's always a whole square to stand in, from the floor up, and the board doesn't cross it.
  claim result.standing_room.x.size() == standing_room
    and result.standing_room.y.size() == standing_room
  claim result.standing_room.z == span(0, headroom)
  claim not result.side_of(result.standing_room).overlaps(result.across)

  // The sliding board, its path and the standing room are just where the measurements put them.
  claim every length: BoardLength {
    every fed: Room {
      every point: Point {
        result.board_at(length, fed).has(point)
          == (is_in_lane(machine, board, point)
            and fed - length <= past_cutter(machine, point) < fed)
      }
    }
  }

  claim every length: Room {
    every point: Point {
      result.path(length).has(point) == is_in_path(machine, board, length, point)
    }
  }

  claim every point: Point {
    result.standing_room.has(point) == is_standing_at(machine, board, standing_room, point)
  }

  // Whatever the catalog says, the cutter and the middle of the board are on the table.
  spec body = machine.body()
  claim result.along(body).low < 0 < result.along(body).high
  claim result.side_of(body).low < result.across.middle() < result.side_of(body).high

  // The operator is never in the machine, or on its far side, or out of reach. The square touches
  // the table or the board's edge, and begins before the cutter.
  claim every point: Point {
    if result.standing_room.has(point) {
      not machine.covers(point) and machine.across(point) < machine.width
    }
  }

  spec stand = result.standing_room
  claim are_touching(result.along(stand), result.along(body)) and result.along(stand).low < 0
  claim are_touching(result.side_of(stand), result.side_of(body))
    or are_touching(result.side_of(stand), result.across)

  middle = machine.length / 2
  near_edge = machine.width * (machine.kind.build?.lane else 50) / 100 - board.width / 2
  height = span(machine.table_height(), machine.table_height() + board.thickness)
  cut = machine.block(span(middle, middle), span(near_edge, near_edge + board.width), height)

  (back, side) = match machine.kind.build?.stance else :beside {
    :infeed => (-standing_room, near_edge)
    :beside => (middle - standing_room / 2, min(0, near_edge))
  }

  Lane {
    heading: machine.heading,
    cutter: if machine.heading.runs_left_right { cut.x.low } else { cut.y.low },
    across: if machine.heading.runs_left_right { cut.y } else { cut.x },
    height,
    standing_room: machine.block(
      span(back, back + standing_room),
      span(side - standing_room, side),
      span(0, headroom),
    ),
  }
}

// A stretch of the lane, between two distances past the cutter. The infeed side is negative.
pub fn Lane.stretch(self, from: Int, to: Int) -> Block {
  along = if @heading.is_forward { span(from, to) } else { span(-to, -from) }
  if @heading.runs_left_right {
    Block { x: along.shifted(@cutter), y: @across, z: @height }
  } else {
    Block { x: @across, y: along.shifted(@cutter), z: @height }
  }
}

// Where a board is, once `fed` of it has passed the cutter.
pub fn Lane.board_at(self, length: BoardLength, fed: Room) -> Block { @stretch(fed - length, fed) }

// All of the space that a board goes through.
pub fn Lane.path(self, length: Room) -> Block { @stretch(-length, length) }

// The path is no smaller and no larger than what the sliding board fills.
pub proof fn path_is_swept(lane: Lane, length: BoardLength, fed: Room, point: Point) {
  claim if fed <= length and lane.board_at(length, fed).has(point) { lane.path(length).has(point) }
  claim if lane.path(length).has(point) {
    lane.board_at(length, 0).has(point) or lane.board_at(length, length).has(point)
  }
}

// This is the rule that every figure on the page is held to.
pub fn Lane.is_blocked_by(self, block: Block, length: BoardLength) -> Bool {
  // Something that's wholly below or above the board can only be in the operator's way.
  claim if block.z.high <= @height.low or block.z.low >= @height.high {
    result == block.overlaps(@standing_room)
  }

  block.overlaps(@path(length)) or block.overlaps(@standing_room)
}

// How far past the cutter a block's two ends are.
pub fn Lane.along(self, block: Block) -> Span {
  ends = if @heading.runs_left_right { block.x } else { block.y }
  if @heading.is_forward {
    ends.shifted(-@cutter)
  } else {
    span(@cutter - ends.high, @cutter - ends.low)
  }
}

pub fn Lane.side_of(self, block: Block) -> Span {
  if @heading.runs_left_right { block.y } else { block.x }
}

// Whether a block is in line with the lane as seen from above, at any height.
pub fn Lane.is_in_line(self, block: Block) -> Bool {
  not block.is_empty() and @side_of(block).overlaps(@across)
}

fn Lane.meets(self, block: Block) -> Bool { @is_in_line(block) and block.z.overlaps(@height) }

// The clear distance that a block leaves before the cutter.
pub fn Lane.infeed_room(self, block: Block) -> Room {
  claim every length: BoardLength { block.overlaps(@stretch(-length, 0)) == (length > result) }

  ends = @along(block)
  if @meets(block) and ends.low < 0 { (-ends.high).clamp(0, endless) } else { endless }
}

// The clear distance that a block leaves after the cutter.
pub fn Lane.outfeed_room(self, block: Block) -> Room {
  claim every length: BoardLength { block.overlaps(@stretch(0, length)) == (length > result) }

  ends = @along(block)
  if @meets(block) and ends.high > 0 { ends.low.clamp(0, endless) } else { endless }
}

// The longest board that a block lets through.
pub fn Lane.limit(self, block: Block) -> Room {
  claim every length: BoardLength { @is_blocked_by(block, length) == (length > result) }

  if block.overlaps(@standing_room) { return 0 }
  min(@infeed_room(block), @outfeed_room(block))
}

pub fn Lane.infeed_among(self, blocks: [Block]) -> Room {
  claim every length: BoardLength {
    blocks.any(block => block.overlaps(@stretch(-length, 0))) == (length > result)
  }

  blocks.map(block => @infeed_room(block)).min() else endless
}

pub fn Lane.outfeed_among(self, blocks: [Block]) -> Room {
  claim every length: BoardLength {
    blocks.any(block => block.overlaps(@stretch(0, length))) == (length > result)
  }

  blocks.map(block => @outfeed_room(block)).min() else endless
}
