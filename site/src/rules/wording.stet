// Puts the results of a check into words.
import ./garage { Barrier }
import ./geometry { Block }
import ./item { Item }
import ./lane { Lane }
import ./length { Units }
import ./parking { Parking }
import ./passing { Passing }
import ./run { Run }

// Such as "Planer, Cart and Tool chest".
pub fn list_names(items: [Item]) -> Text {
  last = items.last() else return ""
  if items.size == 1 { return last.name }
  "{items[..items.size - 1].map(item => item.name).join(", ")} and {last.name}"
}

// A sentence on whether the sample board goes through.
pub fn describe_verdict(run: Run, units: Units) -> Text {
  board = "The {units.sample_length(run.board.length)} board"
  match run.verdict() {
    :fits => "{board} goes through."
    :roll_aside(items) => "{board} goes through once you roll aside {list_names(items)}."
    :stopped => "{board} won’t go through. {describe_stop(run, units)}"
  }
}

// The same, for a machine that has to be rolled out to where `run` has it.
pub fn describe_rolling_out(run: Run, units: Units) -> Text {
  blockers = run.to_clear()
  aside = if blockers.is_empty() { "" } else { " and roll aside {list_names(blockers)}" }
  board = "The {units.sample_length(run.board.length)} board"
  "{board} goes through once you roll out {run.machine.name}{aside}."
}

// The same, while the machine is shown rolled out or the things in its way rolled aside.
pub fn describe_parking(parking: Parking, units: Units) -> Text {
  (run, moves) = (parking.run, parking.moves)
  var rolled = List<Text>()
  if parking.rolled_out_from is not none { rolled.push("{run.machine.name} rolled out") }
  if not moves.is_empty() {
    rolled.push("{list_names(moves.map(move => move.from))} rolled aside")
  }

  if rolled.is_empty() or run.verdict() is not :fits { return describe_verdict(run, units) }
  turned = moves.filter(move => move.is_turn()).map(move => move.from)
  homeless = moves.filter(move => move.to is none).map(move => move.from)
  var words =
    "With {rolled.join(" and ")}, the {units.sample_length(run.board.length)} board goes through."
  if parking.spot_to_measure(units) is some(spot) { words += " {describe_spot(spot, units)}" }
  if not turned.is_empty() { words += " Turn {list_names(turned)} to fit." }
  if not homeless.is_empty() {
    words += " No place was found in the garage for {list_names(homeless)}."
  }

  words
}

fn describe_spot(spot: Item, units: Units) -> Text {
  place = "{units.exact(spot.x)} from the left wall and {units.exact(spot.y)} from the top wall"
  "Put {spot.name} {place}, feeding {spot.heading.name}."
}

// A sentence on what stops a longer board, however much is rolled aside.
pub fn describe_stop(run: Run, units: Units) -> Text {
  match run.stop() {
    some(:too_wide) =>
      "This machine takes boards up to {units.short(run.machine.widest_board)} wide."
    some(:fixed(item)) => {
      "{item.name} is {place_of([item.body(), item.head()], run.lane)}, and has no wheels."
    }
    some(:barrier(barrier)) => describe_barrier(barrier, place_of([barrier.block], run.lane))
    none => "Nothing is in the way."
  }
}

fn describe_barrier(barrier: Barrier, place: Str) -> Text {
  door = barrier.door else return "The {barrier.wall.label} is {place}."
  if not door.allows_boards { return "{door.name} is {place}, and boards may not use it." }
  if not door.is_open { return "{door.name} is {place}, and is shut." }
  "The clear space beyond {door.name} runs out."
}

fn place_of(blocks: [Block], lane: Lane) -> Str {
  if blocks.any(block => block.overlaps(lane.standing_room)) {
    return "in the operator’s standing room"
  }

  if lane.infeed_among(blocks) < lane.outfeed_among(blocks) {
    "in the infeed path"
  } else {
    "in the outfeed path"
  }
}

// A few words to go under a thing's name in the side view.
pub fn describe_passing(passing: Passing, units: Units) -> Text {
  match passing {
    :over(0) => "level"
    :over(gap) => "{difference(gap, units)} below"
    :under(gap) => "{difference(gap, units)} above"
    :hits(excess) => "{difference(excess, units)} too tall"
    :hangs(excess) => "{difference(excess, units)} too low"
    :out_of_reach => "out of reach"
  }
}

fn difference(length: Int, units: Units) -> Text {
  if length > 0 and units.as_shown(length) == 0 { "a hair" } else { units.short(length) }
}
