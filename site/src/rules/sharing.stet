// Which machines can use the same empty space. One machine runs at a time, so space that two of
// them need only has to be kept clear once.
import ./geometry { Block, Point, are_flat, carve, is_in, layers, span }
import ./item { Item }
import ./lane { Room }
import ./run { Run }

// The sample's length, or as much of it as this machine could ever take.
pub fn usable_length(run: Run) -> Room { min(run.board.length, run.longest_after_rolling()) }

// Space is compared as it's seen from above, so every patch of it is laid on the floor.
fn shadow(block: Block) -> Block { Block { ..block, z: span(0, 1) } }

// Patches that are flat and don't overlap, so their areas add up to that of the floor under them.
spec fn is_tiled(patches: [Block]) -> Bool {
  are_flat(patches) and every point: Point { layers(patches, point) <= 1 }
}

spec fn is_under(block: Block, point: Point) -> Bool {
  block.x.has(point.x) and block.y.has(point.y) and point.z == 0
}

spec fn is_empty_over(space: Block, items: [Item], point: Point) -> Bool {
  is_under(space, point)
    and not items.any(item => item.body().overlaps(space) and is_under(item.body(), point))
    and not items.any(item => item.head().overlaps(space) and is_under(item.head(), point))
}

// The part of a space that none of `items` reaches into. Above a low bench, a lane is still empty.
fn empty_part(space: Block, items: [Item]) -> List<Block> {
  claim every point: Point { is_in(result, point) == is_empty_over(space, items, point) }
  claim is_tiled(result)

  solids = items.map(item => item.body()) + items.map(item => item.head())
  carve([shadow(space)], solids.filter(solid => solid.overlaps(space)).map(shadow))
}

// The empty space that a machine's board and its operator use, outside the machine itself.
type Space { machine: Item, patches: List<Block> }
  claim is_tiled(@patches)

fn Space.new(run: Run) -> Space {
  spec usable = min(run.board.length, run.longest_after_rolling())
  claim result.machine == run.machine
  claim every point: Point {
    is_in(result.patches, point)
      == (usable > 0
        and not is_under(run.machine.body(), point)
        and (is_empty_over(run.lane.path(usable), run.others, point)
          or is_empty_over(run.lane.standing_room, run.others, point)))
  }

  length = usable_length(run)
  if length == 0 { return Space { machine: run.machine, patches: [] } }
  used =
    empty_part(run.lane.path(length), run.others) + empty_part(run.lane.standing_room, run.others)
  Space { machine: run.machine, patches: carve(used, [shadow(run.machine.body())]) }
}

fn in_any(spaces: [Space]) -> List<Block> {
  claim every point: Point {
    is_in(result, point) == spaces.any(space => is_in(space.patches, point))
  }

  claim is_tiled(result)

  var patches = List<Block>()
  for space in spaces { patches.append(carve(space.patches, patches)) }

  patches
}

fn area_of(patches: [Block]) -> Int {
  // Patches that overlapped would be counted twice.
  proved require is_tiled(patches)
  claim result
    == patches.sum(patch => max(0, patch.x.high - patch.x.low) * max(0, patch.y.high - patch.y.low))

  patches.sum(patch => patch.floor_area())
}

pub type Share {
  pub readonly first: Item,
  pub readonly second: Item,
  pub readonly patches: List<Block>,
}
  claim is_tiled(@patches)

spec fn Share.is_of(self, first: Space, second: Space) -> Bool {
  @first == first.machine and @second == second.machine and every point: Point {
    is_in(@patches, point) == (is_in(first.patches, point) and is_in(second.patches, point))
  }
}

spec fn are_apart(first: Space, second: Space) -> Bool {
  every point: Point {
    not (is_in(first.patches, point) and is_in(second.patches, point))
  }
}

fn Share.between(first: Space, second: Space) -> Share? {
  claim if result is some(share) { share.is_of(first, second) } else { are_apart(first, second) }

  patches = carve(first.patches, carve(first.patches, second.patches))
  if patches.is_empty() { return none }
  Share { first: first.machine, second: second.machine, patches }
}

pub fn Share.area(self) -> Int { area_of(@patches) }

fn shares_among(spaces: [Space]) -> List<Share> {
  // Each share is just the floor that two machines both use, and no such pair is left out.
  claim every share in result {
    any later in 0..spaces.size {
      any earlier in 0..later { share.is_of(spaces[earlier], spaces[later]) }
    }
  }

  claim every later in 0..spaces.size {
    every earlier in 0..later { is_listed(result, spaces[earlier], spaces[later]) }
  }

  var shares = List<Share>()
  for later, space in spaces {
    for earlier in 0..later {
      invariant every j in 0..later {
        every i in 0..j { is_listed(shares, spaces[i], spaces[j]) }
      }

      // This space has been paired with each one so far.
      invariant every i in 0..earlier { is_listed(shares, spaces[i], space) }

      if Share.between(spaces[earlier], space) is some(share) { shares.push(share) }
    }
  }

  shares
}

spec fn is_listed(shares: [Share], first: Space, second: Space) -> Bool {
  are_apart(first, second) or shares.any(share => share.is_of(first, second))
}

// `apart` is the empty space that the machines would need if none of them shared any, and
// `together` is what they need as they stand. The largest share comes first.
pub data Sharing { shares: List<Share>, apart: Int, together: Int }

pub fn Sharing.new(runs: [Run]) -> Sharing {
  spaces = runs.map(run => Space(run))
  Sharing {
    shares: shares_among(spaces).sorted_by(share => -share.area()),
    apart: spaces.sum(space => area_of(space.patches)),
    together: area_of(in_any(spaces)),
  }
}
