// Which machines can use the same empty floor. One machine runs at a time, so floor that two of
// them need only has to be kept clear once.
import ./geometry { Block, Point, carve, is_in, span }
import ./item { Item }
import ./lane { Room }
import ./run { Run }

// The sample's length, or as much of it as this machine could ever take.
pub fn usable_length(run: Run) -> Room { min(run.board.length, run.longest_after_rolling()) }

fn shadow(block: Block) -> Block { Block { ..block, z: span(0, 1) } }

// The floor under a machine's board and its operator, apart from where something stands.
pub fn empty_floor(run: Run) -> List<Block> {
  claim every point: Point {
    is_in(result, point)
      == (usable_length(run) > 0
        and (shadow(run.lane.path(usable_length(run))).has(point)
          or shadow(run.lane.standing_room).has(point))
        and not run.machine.body().has(point)
        and not run.others.any(item => item.body().has(point)))
  }

  length = usable_length(run)
  if length == 0 { return [] }
  needed = [shadow(run.lane.path(length)), shadow(run.lane.standing_room)]
  carve(carve(needed, [run.machine.body()]), run.others.map(item => item.body()))
}

fn in_both(first: [Block], second: [Block]) -> List<Block> {
  claim every point: Point {
    is_in(result, point) == (is_in(first, point) and is_in(second, point))
  }

  carve(first, carve(first, second))
}

fn area_of(patches: [Block]) -> Int { patches.sum(patch => patch.floor_area()) }

pub data Share { first: Item, second: Item, patches: List<Block> }

pub fn Share.area(self) -> Int { area_of(@patches) }

// `apart` is the empty floor that the machines would need if none of them shared any, and
// `together` is what they need as they stand. The largest share comes first.
pub data Sharing { shares: List<Share>, apart: Int, together: Int }

pub fn Sharing.new(runs: [Run]) -> Sharing {
  floors = runs.map(empty_floor)
  var shares = List<Share>(), all_floor = List<Block>()
  for later, floor in floors {
    for earlier in 0..later {
      patches = in_both(floors[earlier], floor)
      if patches.is_empty() { continue }
      shares.push(Share { first: runs[earlier].machine, second: runs[later].machine, patches })
    }

    all_floor.append(carve(floor, all_floor))
  }

  shares.sort_by(share => -share.area())
  Sharing { shares, apart: floors.sum(floor => area_of(floor)), together: area_of(all_floor) }
}
