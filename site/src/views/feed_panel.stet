// What happens to the sample board at the machine that's being watched.
import icons { Icon }
import ../rules/run { Run }
import ../rules/wording { describe_verdict }
import ../state/checks
import ../state/feeding
import ../state/settings
import ./side_view { SideView }

pub view FeedPanel() {
  if checks.watched is some(run) {
    <section class="feed-panel" aria-label="Feeding the board">
      <div class="summary">
        <Outcome run={run}/>
        <button on.click={feeding.replay()}><Icon name={icons.play}/>"Feed again"</button>
      </div>
      if feeding.scene is some(scene) { <SideView scene={scene}/> }
    </section>
  }
}

view Outcome(run: Run) {
  match run.verdict() {
    :fits => <Icon class="mark success" name={icons.circle_check}/>
    :roll_aside(_) => <Icon class="mark warning" name={icons.triangle_alert}/>
    :stopped => <Icon class="mark danger" name={icons.octagon_x}/>
  }
  <p role="status">
    <b data-hue={checks.hue_of(run.machine.id)}>"{run.machine.name}: "</b>
    <span class="verdict">{describe_verdict(run, settings.units)}</span>
  </p>
}
