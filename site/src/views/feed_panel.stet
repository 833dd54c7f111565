// What happens to the sample board at the machine that's being watched.
import icons { Icon }
import ../rules/run { Run }
import ../rules/wording { describe_parking, describe_rolling_out, describe_verdict }
import ../state/checks
import ../state/feeding
import ../state/settings
import ../state/working_spots
import ../state/workshop
import ./side_view { SideView }

pub view FeedPanel() {
  if checks.watched is some(run) {
    <section class="feed-panel" aria-label="Feeding the board">
      <div class="summary">
        <Outcome run={run}/>
        <button on.click={feeding.replay()}><Icon name={icons.play}/>"Feed again"</button>
      </div>
      if feeding.scene is some(scene) { <SideView scene={scene}/> }
    </section>
  } else {
    <p class="feed-panel no-machine">
      "Press Add and choose a machine, and a board will be sent through it."
    </p>
  }
}

view Outcome(run: Run) {
  // A typed board size is taken between a press and its click, and that rolls things back.
  var was_rolled_at_press: Bool? = none

  is_rolled = feeding.parking is not none
  needs_rolling_out = working_spots.is_needed(run)
  verdict = feeding.parking?.run.verdict() else run.verdict()

  match verdict {
    :fits => <Icon class="mark success" name={icons.circle_check}/>
    :stopped if not needs_rolling_out => <Icon class="mark danger" name={icons.octagon_x}/>
    else => <Icon class="mark warning" name={icons.triangle_alert}/>
  }
  <p role="status">
    <b data-hue={checks.hue_of(run.machine.id)}>"{run.machine.name}: "</b>
    <span class="verdict">
      if feeding.parking is some(parking) {
        {describe_parking(parking, settings.units)}
      } else if working_spots.spot is some(spot) {
        {describe_rolling_out(Run(workshop.shop, spot, run.board), settings.units)}
      } else if needs_rolling_out {
        "Choosing a spot to roll it out to…"
      } else {
        {describe_verdict(run, settings.units)}
      }
    </span>
  </p>
  if is_rolled or working_spots.spot is not none or run.verdict() is :roll_aside(_) {
    <button
      class="roll"
      on.pointerdown={@was_rolled_at_press = is_rolled}
      on.click={roll(@was_rolled_at_press.take() else is_rolled)}
    >
      <Icon name={icons.move_vertical}/>
      if is_rolled { "Roll back" } else if needs_rolling_out { "Roll out" } else { "Roll aside" }
    </button>
  }
}

// The same click may have taken a typed board size, so what there is to roll may not be known yet.
action roll(is_rolled: Bool) {
  restart if running

  if is_rolled { return feeding.roll_back() }
  await until not working_spots.is_spot_awaited
  if working_spots.spot is not none {
    feeding.roll_out()
  } else if checks.watched?.verdict() is some(:roll_aside(_)) {
    feeding.roll_aside()
  }
}
