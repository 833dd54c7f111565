// How a board meets each thing that's in line with its lane: over it, under it, head on or not
// at all.
import ./geometry { Block }
import ./item { Item }
import ./lane { BoardLength, Lane, endless }

// `over` and `under` have the gap, and `hits` has how much higher the thing is than the table.
// `hangs` is for something off the floor, and has how much lower it comes than the board's top.
// `out_of_reach` is for something that only a longer board would meet.
pub type Passing = over(Int) | under(Int) | hits(Int) | hangs(Int) | out_of_reach

pub fn parts_in_line(lane: Lane, item: Item) -> List<Block> {
  [item.body(), item.head()].filter(part => lane.is_in_line(part))
}

// It's none for a thing that's off to one side.
pub fn passing(lane: Lane, item: Item, length: BoardLength) -> Passing? {
  claim if result is some(:over(gap) | :under(gap)) {
    gap >= 0 and not item.overlaps(lane.path(endless))
  }

  claim if result is none { not item.overlaps(lane.path(endless)) }

  // A thing is said to be too tall or too low exactly when it's in this board's path.
  claim (result is some(:hits(_) | :hangs(_))) == item.overlaps(lane.path(length))
  claim if result is some(:hits(excess) | :hangs(excess)) { excess > 0 }
  claim if result is some(:out_of_reach) { item.overlaps(lane.path(endless)) }

  parts = parts_in_line(lane, item)
  top = try parts.map(part => part.z.high).max()
  bottom = try parts.map(part => part.z.low).min()
  if top <= lane.height.low { return :over(lane.height.low - top) }
  if bottom >= lane.height.high { return :under(bottom - lane.height.high) }
  if not item.overlaps(lane.path(length)) { return :out_of_reach }
  if item.off_floor > 0 { :hangs(lane.height.high - bottom) } else { :hits(top - lane.height.low) }
}
