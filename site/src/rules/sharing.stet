// Which machines can use the same empty space. One machine runs at a time, so space that two of
// them need only has to be kept clear once.
import ./geometry { Block, Point, carve, is_in, span }
import ./item { Item }
import ./lane { Room }
import ./run { Run }

// The sample's length, or as much of it as this machine could ever take.
pub fn usable_length(run: Run) -> Room { min(run.board.length, run.longest_after_rolling()) }

// Space is compared as it's seen from above, so every patch of it is laid on the floor.
fn shadow(block: Block) -> Block { Block { ..block, z: span(0, 1) } }

// The part of a space that none of `solids` reaches into. Above a low bench, a lane is still empty.
fn empty_part(space: Block, solids: [Block]) -> List<Block> {
  claim every point: Point {
    is_in(result, point)
      == (shadow(space).has(point)
        and not solids.any(solid => solid.overlaps(space) and shadow(solid).has(point)))
  }

  carve([shadow(space)], solids.filter(solid => solid.overlaps(space)).map(shadow))
}

// The empty space that a machine's board and its operator use, outside the machine itself.
fn space_used(run: Run) -> List<Block> {
  length = usable_length(run)
  if length == 0 { return [] }
  solids = run.others.flat_map(item => [item.body(), item.head()])
  used = empty_part(run.lane.path(length), solids) + empty_part(run.lane.standing_room, solids)
  carve(used, [shadow(run.machine.body())])
}

fn in_both(first: [Block], second: [Block]) -> List<Block> {
  claim every point: Point {
    is_in(result, point) == (is_in(first, point) and is_in(second, point))
  }

  carve(first, carve(first, second))
}

fn area_of(patches: [Block]) -> Int { patches.sum(patch => patch.floor_area()) }

pub data Share { first: Item, second: Item, patches: List<Block> }

pub fn Share.area(self) -> Int { area_of(@patches) }

// `apart` is the empty space that the machines would need if none of them shared any, and
// `together` is what they need as they stand. The largest share comes first.
pub data Sharing { shares: List<Share>, apart: Int, together: Int }

pub fn Sharing.new(runs: [Run]) -> Sharing {
  spaces = runs.map(space_used)
  var shares = List<Share>(), all_space = List<Block>()
  for later, space in spaces {
    for earlier in 0..later {
      patches = in_both(spaces[earlier], space)
      if patches.is_empty() { continue }
      shares.push(Share { first: runs[earlier].machine, second: runs[later].machine, patches })
    }

    all_space.append(carve(space, all_space))
  }

  shares.sort_by(share => -share.area())
  Sharing { shares, apart: spaces.sum(space => area_of(space)), together: area_of(all_space) }
}
