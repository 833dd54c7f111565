// What happens to the sample board at the machine that's being watched.
import icons { Icon }
import ../rules/run { Run }
import ../rules/wording { describe_parking, describe_rolling_out, describe_verdict }
import ../state/checks
import ../state/feeding { Roll }
import ../state/settings
import ../state/working_spots
import ../state/workshop
import ./side_view { SideView }

pub view FeedPanel() {
  if checks.watched is some(run) {
    <section class="feed-panel" aria-label="Feeding the board">
      <div class="summary">
        <Outcome run={run}/>
        <RollButton/>
        <button on.click={feeding.replay()}><Icon name={icons.play}/>"Feed again"</button>
      </div>
      if feeding.scene is some(scene) { <SideView scene={scene}/> }
    </section>
  } else {
    <p class="feed-panel no-machine">
      "Press Add and choose a machine, and a board will be sent through it."
    </p>
  }
}

view Outcome(run: Run) {
  needs_rolling_out = working_spots.must_roll_out(run)
  verdict = feeding.parking?.run.verdict() else run.verdict()

  match verdict {
    :fits => <Icon class="mark success" name={icons.circle_check}/>
    :stopped if not needs_rolling_out => <Icon class="mark danger" name={icons.octagon_x}/>
    else => <Icon class="mark warning" name={icons.triangle_alert}/>
  }
  <p role="status">
    <b data-hue={checks.hue_of(run.machine.id)}>"{run.machine.name}: "</b>
    <span class="verdict">
      if feeding.parking is some(parking) {
        {describe_parking(parking, settings.units)}
      } else if working_spots.spot is some(spot) {
        {describe_rolling_out(Run(workshop.shop, spot, run.board), settings.units)}
      } else if needs_rolling_out {
        "Choosing a spot to roll it out to…"
      } else {
        {describe_verdict(run, settings.units)}
      }
    </span>
  </p>
}

// It does what it said when it was pressed. Otherwise, if things rolled back by themselves between
// the press and the click, as they do at any change of the board, Roll back would roll them again.
view RollButton() {
  var pressed_as: Roll? = none

  if feeding.offered_roll is some(offered) {
    <button
      class="roll"
      on.pointerdown={@pressed_as = offered}
      on.click={feeding.roll(@pressed_as.take() else offered)}
    >
      <Icon name={icons.move_vertical}/>
      {offered.label}
    </button>
  }
}
