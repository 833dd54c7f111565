// The ladder from a machine's longest board today to the longest that it could take.
import ./item { Item }
import ./lane { BoardLength }
import ./length { Units }
import ./run { Run }

// `to_move` is only what this rung adds to those below it.
pub data Rung { up_to: BoardLength, to_move: List<Item> }

spec fn all_moved(rungs: [Rung]) -> [Item] { rungs.flat_map(rung => rung.to_move) }

// How far a board gets without this rung.
spec fn reach_below(rungs: [Rung], i: Int) -> Int {
  if i == 0 { 0 } else { rungs[i - 1].up_to }
}

// Whether something is on this rung or on one below it.
spec fn is_moved_by(rungs: [Rung], i: Int, item: Item) -> Bool {
  any k in 0..=i { rungs.get(k) is some(rung) and rung.to_move.has(item) }
}

// Each rung is higher than the last, and has only things that stop the next length after the last.
spec fn is_stepwise(run: Run, rungs: [Rung], units: Units) -> Bool {
  every i, rung in rungs {
    reach_below(rungs, i) < rung.up_to
      and rung.to_move.all(item => units.rounded_down(run.limit(item)) == reach_below(rungs, i))
  }
}

pub fn ladder(run: Run, units: Units) -> List<Rung> {
  // A rung's length is written without rounding, so these claims are about the board that's shown.
  claim every rung in result { units.rounded_down(rung.up_to) == rung.up_to }

  spec longest = units.rounded_down(run.longest_after_rolling())
  claim result.last()?.up_to == if longest == 0 { none } else { some(longest) }

  // The rungs share out the blockers of the longest board, so none is named twice and none is
  // fixed.
  claim if longest > 0 { all_moved(result) == run.to_move(longest) }

  // Nothing is named sooner than it has to be moved.
  claim every rung in result { rung.to_move.all(item => run.limit(item) < rung.up_to) }

  // A rung's board goes through once the things on it and below it have been moved.
  claim every i, rung in result {
    rung.up_to <= longest and every item in run.others {
      run.is_blocked_by(item, rung.up_to) == is_moved_by(result, i, item)
    }
  }

  // No rung is skipped or repeated, so none could go any further without the next one's things.
  claim is_stepwise(run, result, units)
  claim every i in 1..result.size { not result[i].to_move.is_empty() }

  top = units.rounded_down(run.longest_after_rolling())
  var rungs = List<Rung>(), moved = List<Item>()
  if top == 0 { return rungs }
  blockers = run.to_move(top)
  for at, item in blockers {
    invariant all_moved(rungs) + moved == blockers[..at]
    invariant moved.all(it => units.rounded_down(run.limit(it)) == reach_below(rungs, rungs.size))
    invariant reach_below(rungs, rungs.size)
      == if at == 0 { 0 } else { units.rounded_down(run.limit(blockers[at - 1])) }
    invariant at == 0 or not moved.is_empty()

    up_to = units.rounded_down(run.limit(item))
    if up_to > (rungs.last()?.up_to else 0) {
      rungs.push(Rung { up_to, to_move: replace(edit moved, []) })
    }

    moved.push(item)
  }

  rungs.push(Rung { up_to: top, to_move: moved })
  proof lower_rungs_have_nearer_things(run, rungs, units)
  prove every item in run.others { all_moved(rungs).has(item) == (run.limit(item) < top) }
  rungs
}

proof fn lower_rungs_have_nearer_things(run: Run, rungs: [Rung], units: Units) {
  require is_stepwise(run, rungs, units)
  require every rung in rungs { units.rounded_down(rung.up_to) == rung.up_to }

  claim every rung in rungs { rung.up_to <= rungs[rungs.size - 1].up_to }
  claim every i, rung in rungs {
    every item in run.others {
      is_moved_by(rungs, i, item) == (all_moved(rungs).has(item) and run.limit(item) < rung.up_to)
    }
  }

  prove every later in 0..rungs.size {
    every earlier in 0..later { rungs[earlier].up_to < rungs[later].up_to }
  }
}
