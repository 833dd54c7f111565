// The sliding board, and the marks that show what's in its way.
import ../rules/geometry { Span }
import ../rules/item { Item }
import ../rules/parking { Move }
import ../rules/run { Run }
import ../state/feeding { Scene }
import ./drawing { Footprint, Rect, drawn }

// What rolls is outlined in amber, and what's fixed in red.
pub type Blocking = rolls | fixed

pub fn blocking(run: Run, item: Item) -> Blocking? {
  if item.id == run.machine.id or not run.is_blocked_by(item, run.board.length) { return none }
  if item.has_wheels { :rolls } else { :fixed }
}

pub view BoardOnPlan(scene: Scene) {
  <g class="board-on-plan">
    for item in scene.run.others {
      if blocking(scene.run, item) is some(how) {
        <Footprint
          class="blocker"
          data-blocking={how}
          data-id={item.id}
          block={item.body()}
          rx="1.2"
        />
      }
    }
    if not scene.travel.can_stand {
      <Footprint class="no-standing" block={scene.run.lane.standing_room} rx="2"/>
    }
    <Plank across={scene.board.x} down={scene.board.y} is_stuck={not scene.travel.can_start}/>
    if scene.contact is some(contact) {
      <Bump x={drawn(contact.x.middle())} y={drawn(contact.y.middle())}/>
    }
  </g>
}

// Where something was before it was rolled out or aside, and a line to where it went.
pub view Track(move: Move) {
  from = move.from.body()

  <g class="track">
    <Footprint block={from} rx="1.2"/>
    if move.to?.body() is some(to) {
      <path d="M{drawn(from.x.middle())} {drawn(from.y.middle())}L{drawn(to.x.middle())} {drawn(to.y.middle())}"/>
    }
  </g>
}

// A board that can't even be started is drawn as a ghost, where it would have to be.
pub view Plank(across: Span, down: Span, is_stuck: Bool) {
  <Rect class="plank" class.stuck={is_stuck} across={across} down={down} rx="0.3"/>
  if not is_stuck {
    <svg
      x={drawn(across.low)}
      y={drawn(down.low)}
      width={drawn(across.size())}
      height={drawn(down.size())}
      viewBox="0 0 100 100"
      preserveAspectRatio="none"
    >
      <path
        class="grain"
        transform={if across.size() < down.size() { "matrix(0 1 1 0 0 0)" } else { none }}
        d="M0 22C25 10 40 34 62 24S88 16 100 24M0 52C18 60 30 40 48 50S80 64 100 48M0 80C22 72 46 90 66 78S90 76 100 82"
      />
    </svg>
  }
}

pub view Bump(x: F64, y: F64) {
  <g class="bump" transform="translate({x} {y})">
    <path d="M0 -5.5L1.3 -2.4L4.4 -3.6L2.9 -0.6L5.6 1.4L2.3 1.9L2.4 5.2L0 2.9L-2.4 5.2L-2.3 1.9L-5.6 1.4L-2.9 -0.6L-4.4 -3.6L-1.3 -2.4Z"/>
  </g>
}
