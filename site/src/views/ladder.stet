// What it takes to get ever longer boards through one machine.
import icons { Icon }
import ../rules/garage { Door }
import ../rules/lane { Board, longest_sample, shortest_sample }
import ../rules/run { Run }
import ../rules/rungs { ladder }
import ../rules/wording { describe_stop, list_names }
import ../state/checks
import ../state/editing
import ../state/feeding
import ../state/settings
import ../state/working_spots
import ../state/workshop

pub view Ladder(run: Run) {
  rungs = ladder(run, settings.units)

  <section>
    <h2 class="machine-name" data-hue={checks.hue_of(run.machine.id)}>
      "Longer boards for {run.machine.name}"
    </h2>
    <ol class="ladder">
      for i, rung in rungs key i {
        <li class.rolls={not rung.to_move.is_empty()}>
          <UpTo length={rung.up_to}/>
          <span class="what">
            if rung.to_move.is_empty() {
              "Move nothing."
            } else {
              if rungs[..i].all(lower => lower.to_move.is_empty()) {
                "Roll aside "
              } else {
                "Also roll aside "
              }
              "{list_names(rung.to_move)}."
            }
          </span>
        </li>
      }
      <li class="end-of-ladder">
        <b class="up-to">
          if rungs.is_empty() { "No board" } else { "The limit" }
        </b>
        <span>
          <span class="what">{describe_stop(run, settings.units)}</span>
          if door_to_open(run) is some(door) {
            <button
              class="small"
              on.click={
                workshop.put_door(Door { ..door, is_open: true })
                feeding.replay()
              }
            >
              <Icon name={icons.door_open}/>
              "Open {door.name}"
            </button>
          }
        </span>
      </li>
      if working_spots.gain(run) is some(length) {
        <li class="rolls">
          <UpTo length={length}/>
          <span class="what">"Roll out {run.machine.name}."</span>
        </li>
      }
    </ol>
    if run.verdict() is not :fits and not run.is_too_wide() {
      <button class="find-spot" on.click={editing.find_spot_for(run.machine)}>
        <Icon name={icons.locate_fixed}/>
        "Find a spot where {settings.units.sample_length(run.board.length)} fits"
      </button>
    }
  </section>
}

view UpTo(length: Int) {
  fn try_length() {
    settings.set_board(Board {
      ..settings.board,
      length: length.clamp(shortest_sample, longest_sample),
    })

    feeding.replay()
  }

  <button class="link up-to" data-tip="Try this length" on.click={try_length()}>
    "Up to {settings.units.long(length)}"
  </button>
}

fn door_to_open(run: Run) -> Door? {
  some(:barrier(barrier)) = run.stop() else return none
  door = try barrier.door
  if door.allows_boards and not door.is_open { door } else { none }
}
