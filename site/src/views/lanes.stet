// The space that each machine needs, as it's marked on the floor of the plan.
import ../rules/geometry { Block }
import ../rules/lane { Lane }
import ../rules/length { foot }
import ../rules/run { Run }
import ../rules/sharing { usable_length }
import ../state/checks
import ./drawing { Footprint, drawn }

// In this frame, the cutter is at the origin and boards feed along x.
pub fn lane_frame(lane: Lane) -> Text {
  cutter = lane.stretch(0, 0)
  "translate({drawn(cutter.x.middle())} {drawn(cutter.y.middle())}) rotate({90 * Int(lane.heading)})"
}

pub view LaneOnFloor(run: Run) {
  length = usable_length(run)

  <g
    class="lane"
    class.watched={checks.is_watched(run.machine.id)}
    data-hue={checks.hue_of(run.machine.id)}
  >
    <Footprint class="standing-room" block={run.lane.standing_room} rx="2"/>
    <Footprint class="path" block={run.lane.path(length)}/>
    <g transform={lane_frame(run.lane)}>
      for step in -(length / (2 * foot))..length / (2 * foot) {
        <path class="arrow" d="M{drawn(step * 2 * foot + foot) - 0.8} -1.6l1.8 1.6l-1.8 1.6"/>
      }
    </g>
  </g>
}

// The operator, who faces the cutter.
pub view Operator(run: Run) {
  room = run.lane.standing_room

  <g class="operator" data-hue={checks.hue_of(run.machine.id)}>
    <g transform="translate({drawn(room.x.middle())} {drawn(room.y.middle())}) rotate({bearing(room, run.lane.stretch(0, 0))})">
      <path class="arms" d="M0 -7L7.5 -4.5M0 7L7.5 4.5"/>
      <ellipse class="shoulders" cx="-0.5" rx="4" ry="8.6"/>
      <circle class="hair" r="3.6"/>
      <path class="earmuffs" d="M-0.8 -3.9h1.6M-0.8 3.9h1.6"/>
    </g>
  </g>
}

fn bearing(from: Block, to: Block) -> F64 {
  F64(to.y.middle() - from.y.middle()).atan2(F64(to.x.middle() - from.x.middle())).to_degrees()
}
