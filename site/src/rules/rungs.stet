// The ladder from a machine's longest board today to the longest that it could take.
import ./item { Item }
import ./lane { BoardLength }
import ./run { Run }

// `to_move` is only what this rung adds to those below it.
pub data Rung { up_to: BoardLength, to_move: List<Item> }

spec fn all_moved(rungs: [Rung]) -> [Item] { rungs.flat_map(rung => rung.to_move) }

pub fn ladder(run: Run) -> List<Rung> {
  spec longest = run.longest_after_rolling()
  claim result.last()?.up_to == if longest == 0 { none } else { some(longest) }

  // The rungs share out the blockers of the longest board, so none is named twice and none is
  // fixed.
  claim if longest > 0 { all_moved(result) == run.to_move(longest) }

  // Nothing is named sooner than it has to be moved.
  claim every rung in result { rung.to_move.all(item => run.limit(item) < rung.up_to) }

  top = run.longest_after_rolling()
  var rungs = List<Rung>(), moved = List<Item>()
  if top == 0 { return rungs }
  blockers = run.to_move(top)
  for at, item in blockers {
    invariant all_moved(rungs) + moved == blockers[..at]
    invariant moved.all(it => run.limit(it) <= (rungs.last()?.up_to else 0))

    if run.limit(item) > (rungs.last()?.up_to else 0) {
      rungs.push(Rung { up_to: run.limit(item), to_move: replace(edit moved, []) })
    }

    moved.push(item)
  }

  rungs.push(Rung { up_to: top, to_move: moved })
  rungs
}
