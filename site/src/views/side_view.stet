// The watched machine's lane from the side, with everything at its real height.
import ../rules/garage { Barrier, Garage, wall_thickness }
import ../rules/geometry { span }
import ../rules/item { Item }
import ../rules/lane { Lane }
import ../rules/length { foot, inch }
import ../rules/passing { parts_in_line }
import ../state/checks
import ../state/feeding { Scene }
import ../state/workshop
import ./drawing { Rect, drawn, lengthwise, upward, view_box }
import ./plank { Bump, Plank, blocking }
import ./side_labels { SideLabels }

pub view SideView(scene: Scene) {
  lane = scene.run.lane
  garage = workshop.shop.garage
  room = lengthwise(lane, garage.inside())
  path = lengthwise(lane, lane.path(scene.run.board.length))
  across = span(min(room.low, path.low), max(room.high, path.high)).grown(foot)

  // A very long view has large lettering, which needs more height.
  sky = span(0, max(max(74 * inch, across.size() / 8), lane.height.high + foot))
  lettering = max(drawn(across.size()) / 76.0, drawn(sky.size()) / 14.5)

  <svg
    id="side-view"
    role="img"
    aria-label="Side view of the lane"
    viewBox={view_box(across, span(-sky.high, 13 * inch))}
    data-hue={checks.hue_of(scene.run.machine.id)}
  >
    <Rect class="ground" across={across.grown(100 * foot)} down={span(0, 9 * foot)}/>
    <Rect class="room" across={room} down={span(-20 * foot, 0)}/>
    for i, barrier in scene.run.barriers key i {
      if lane.is_in_line(barrier.block) {
        <BarrierSide lane={lane} barrier={barrier} garage={garage}/>
      }
    }
    for move in feeding.moves key move.from.id {
      if scene.run.others.first_where(item => item.id == move.from.id) is some(item)
          and parts_in_line(lane, item).is_empty() {
        <Aside lane={lane} item={item}/>
      }
    }
    <Person lane={lane} can_stand={scene.travel.can_stand}/>
    for item in scene.run.others {
      <Profile lane={lane} item={item} data-blocking={blocking(scene.run, item)}/>
    }
    <Profile lane={lane} item={scene.run.machine}/>
    <path
      class="cutter"
      d="M-4.5 0A4.8 4.8 0 0 1 4.5 0Z"
      transform="translate({drawn(lane.cutter)} {-drawn(lane.height.low)})"
    />
    <Rect class="path" across={path} down={upward(lane.height)}/>
    <Plank
      across={lengthwise(lane, scene.board)}
      down={upward(lane.height)}
      is_stuck={not scene.travel.can_start}
    />
    if scene.contact is some(contact) {
      <Bump x={drawn(lengthwise(lane, contact).low)} y={-drawn(lane.height.middle())}/>
    }
    <Measure lane={lane} from={-scene.travel.infeed} to={0}/>
    <Measure lane={lane} from={0} to={scene.travel.outfeed}/>
    <SideLabels
      run={scene.run}
      travel={scene.travel}
      across={across}
      sky={sky}
      text_size={lettering}
    />
  </svg>
}

// The outside is solid for a long way, but only its first few inches are drawn.
view BarrierSide(lane: Lane, barrier: Barrier, garage: Garage) {
  clear = if barrier.door is some(door) and door.is_usable() { door.beyond } else { 0 }
  face = garage.block(
    barrier.wall,
    span(0, garage.wall_length(barrier.wall)),
    span(clear, clear + wall_thickness),
    barrier.block.z,
  )

  <Rect
    class={if barrier.door is none { "wall" } else { "door" }}
    across={lengthwise(lane, face)}
    down={upward(face.z.common(span(0, 20 * foot)))}
  />
}

view Profile(lane: Lane, item: Item, ...g) {
  body = lengthwise(lane, item.body())
  if not parts_in_line(lane, item).is_empty() {
    <g class="profile" data-kind={item.kind.name} class.machine={item.is_machine()} ...>
      if lane.is_in_line(item.head()) {
        <Rect
          class="head"
          across={lengthwise(lane, item.head())}
          down={upward(item.head().z)}
          rx="1"
        />
      }
      <Rect class="body" across={body} down={upward(item.body().z)} rx="0.8"/>
      <Rect
        class="top"
        across={body}
        down={upward(
          item.body().z.common(span(item.table_height() - 2 * inch, item.table_height()))
        )}
      />
      if item.has_wheels {
        for share in [1, 4] {
          <circle
            class="wheel"
            cx={drawn(body.low + body.size() * share / 5)}
            cy={-drawn(item.off_floor) - 2.2}
            r="2.2"
          />
        }
      }
    </g>
  }
}

// A blocker that's been rolled out of the lane is faint, since the board passes beside it.
view Aside(lane: Lane, item: Item) {
  <g class="aside" data-kind={item.kind.name} class.machine={item.is_machine()}>
    for i, part in [item.body(), item.head()] key i {
      if not part.is_empty() {
        <Rect across={lengthwise(lane, part)} down={upward(part.z)} rx="0.8"/>
      }
    }
  </g>
}

view Person(lane: Lane, can_stand: Bool) {
  // They stand a little back from the middle of their square, so that the machine doesn't hide
  // them.
  facing = if lane.heading.is_forward { 1 } else { -1 }
  room = lengthwise(lane, lane.standing_room)
  middle = room.middle() - facing * room.size() / 3
  reach = -drawn(lane.height.high).clamp(28.0, 60.0)

  <g
    class="person"
    class.crowded={not can_stand}
    transform="translate({drawn(middle)} 0) scale({facing} 1)"
  >
    <path class="legs" d="M-4.5 -2.5L-1 -34L3.5 -2.5"/>
    <path class="torso" d="M-1 -35L0.5 -52"/>
    <path class="arm" d="M1 -53L7 -44L18 {reach}"/>
    <circle class="face" cx="2" cy="-63" r="4.6"/>
    <path class="earmuff" d="M1 -67.4V-63"/>
    <circle class="earmuff" cx="1" cy="-62.6" r="1.3"/>
  </g>
}

// The line along the clear distance on one side of the cutter.
view Measure(lane: Lane, from: Int, to: Int) {
  ends = lengthwise(lane, lane.stretch(from, to))

  if from < to {
    <path class="clear" d="M{drawn(ends.low)} 1.5v4v-2H{drawn(ends.high)}v-2v4"/>
  }
}
