// How far the sample board really slides, with everything where it stands.
import ./geometry { Block }
import ./lane { Room }
import ./run { Run }

// `infeed` and `outfeed` are the clear distances before and after the cutter. A board can't start
// if it's too wide, if there's no room to line it up, or if the operator has nowhere to stand.
pub data Travel { infeed: Room, outfeed: Room, can_stand: Bool, can_start: Bool, distance: Room }

// Every block that could be in a board's way.
pub fn solids(run: Run) -> List<Block> {
  claim run.is_too_wide()
    or result.any(block => run.lane.is_blocked_by(block, run.board.length))
      == not run.is_clear(run.others, run.board.length)

  run.barriers.map(barrier => barrier.block)
    + run.others.map(item => item.body())
    + run.others.map(item => item.head())
}

pub fn Travel.new(run: Run) -> Travel {
  spec length = run.board.length

  // The board that's drawn agrees with the report, and never slides into anything.
  claim (result.distance == length) == (run.verdict() is :fits)
  claim every fed in 0..=result.distance {
    if result.can_start {
      not solids(run).any(solid => solid.overlaps(run.lane.board_at(length, fed)))
    }
  }

  blocks = solids(run)
  (infeed, outfeed) = (run.lane.infeed_among(blocks), run.lane.outfeed_among(blocks))
  can_stand = not blocks.any(block => block.overlaps(run.lane.standing_room))
  can_start = can_stand and not run.is_too_wide() and run.board.length <= infeed
  distance = if can_start { min(run.board.length, outfeed) } else { 0 }
  Travel { infeed, outfeed, can_stand, can_start, distance }
}

// How far past the cutter the board meets something, if it does. The infeed side is negative.
pub fn Travel.contact(self, length: Int) -> Int? {
  if @infeed < length { return -@infeed }
  if @can_start and @outfeed < length { @outfeed } else { none }
}
