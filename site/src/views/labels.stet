// What's written on the plan: each thing's name and height, and each door's sign. It's laid out
// together, so that none of it overlaps.
import ../rules/garage { Door, Garage, wall_thickness }
import ../rules/geometry { Block, Point, Span, span }
import ../rules/item { Item }
import ../rules/labeling { arrange }
import ../rules/length { foot, inch }
import ../rules/moving { Thing }
import ../state/checks
import ../state/feeding
import ../state/selection
import ../state/settings
import ./drawing { drawn }
import ./lettering { Line, baseline, gap, kept_in_view, line_height, ticks, width_of }
import ./plank { blocking }
import ./walls { state_of }

// These are in ems.
const name_size = 0.92
const height_size = 0.85
const sign_size = 0.9
const tag_height = 1.5
const tag_padding = 0.6

// Where labels can't all fit, they're kept in this order.
type Rank = picked | machine | blocker | door | other

// `size` is across and down the plan, in inches. Its middle is wanted at the middle of `wanted`,
// and may be anywhere in `places`.
data Legend { thing: Thing, rank: Rank, size: (F64, F64), wanted: Block, places: Block }

// The middle of each label that there's room for. `across` and `down` are what's in view, and
// `text_size` is the size of an em, in inches.
pub fn laid_out(across: Span, down: Span, text_size: F64) -> Map<Thing, Point> {
  garage = feeding.stage.garage
  of_items = feeding.stage.items.map(item => {
    if item.is_machine() { tag_for(item, text_size) } else { caption_for(item, text_size) }
  })

  legends = (of_items + garage.doors.map(door => sign_for(garage, door, text_size))).sorted_by(
    legend => Int(if legend.thing == selection.picked { :picked } else { legend.rank })
  )
  var middles = Map<Thing, Point>()
  for i, box in arrange(legends.map(legend => legend.label(across, down, text_size)), []) {
    if box is some(it) { middles[legends[i].thing] = middle_of(it) }
  }

  middles
}

fn middle_of(block: Block) -> Point { Point { x: block.x.middle(), y: block.y.middle(), z: 0 } }

fn Legend.label(self, across: Span, down: Span, text_size: F64) -> labeling.Label {
  margin = gap * text_size
  (half_x, half_y) = (ticks((@size.0 + margin) / 2.0), ticks((@size.1 + margin) / 2.0))
  labeling.Label {
    outline: Block { x: span(-half_x, half_x), y: span(-half_y, half_y), z: span(0, 1) },
    wanted: middle_of(@wanted),
    places: Block {
      x: kept_in_view(@places.x, half_x, across),
      y: kept_in_view(@places.y, half_y, down),
      z: span(0, 1),
    },
  }
}

fn caption_em(text_size: F64) -> F64 {
  if lettering.is_phone { 1.25 * text_size } else { text_size }
}

fn tag_em(text_size: F64) -> F64 {
  if lettering.is_phone { 1.45 * text_size } else { text_size }
}

const caption_height = line_height * (name_size + height_size)

// A deep thing's label is near its top, since boards mostly cross its middle. In a crowd it may be
// just above or below the thing.
fn caption_for(item: Item, text_size: F64) -> Legend {
  (body, em) = (item.body(), caption_em(text_size))
  width = max(width_of(item.name) * name_size, width_of(height_of(item)) * height_size)
  Legend {
    thing: :item(item.id),
    rank: if is_blocker(item) { :blocker } else { :other },
    size: (width * em, caption_height * em),
    wanted: Block { ..body, y: span(body.y.low, min(body.y.high, body.y.low + 2 * foot)) },
    places: Block { ..body, y: body.y.grown(ticks((caption_height + gap) * em)) },
  }
}

// One that has been rolled aside still counts, since the sentence names it.
fn is_blocker(item: Item) -> Bool {
  feeding.moves.any(move => move.from.id == item.id)
    or (feeding.run is some(run) and blocking(run, item) is not none)
}

// A machine's label is behind it, away from both its lane and its operator. In a crowd it may be
// on the machine, or further back.
fn tag_for(machine: Item, text_size: F64) -> Legend {
  em = tag_em(text_size)
  (long, short) = (tag_width(machine) * em, tag_height * em)
  (along, back) = (span(0, machine.length), machine.width + 11 * inch)
  Legend {
    thing: :item(machine.id),
    rank: :machine,
    size: if machine.heading.runs_left_right { (long, short) } else { (short, long) },
    wanted: machine.block(along, span(machine.width, back), span(0, 0)),
    places: machine.block(along, span(0, back + ticks(short)), span(0, 0)),
  }
}

fn tag_width(machine: Item) -> F64 {
  width_of(machine.name) + gap + width_of(height_of(machine)) * height_size + 2.0 * tag_padding
}

// A door's sign is outside it. In a crowd it may be further out, or off to one side.
fn sign_for(garage: Garage, door: Door, text_size: F64) -> Legend {
  em = sign_size * text_size
  (long, short) = (width_of(sign_of(door)) * em, line_height * em)
  along = span(door.offset, door.offset + door.width).grown(ticks(long / 2.0))
  nearest = wall_thickness + 5 * inch
  Legend {
    thing: :door(door.id),
    rank: :door,
    size: if door.wall.runs_left_right { (long, short) } else { (short, long) },
    wanted: garage.passage(door, nearest, nearest),
    places: garage.block(door.wall, along, span(nearest, nearest + ticks(2.0 * short)), span(0, 0)),
  }
}

fn placed_at(middle: Point, turn: Int) -> Text {
  "translate({drawn(middle.x)} {drawn(middle.y)}) rotate({turn})"
}

pub view Label(item: Item, middle: Point, text_size: F64) {
  if item.is_machine() {
    <g transform={placed_at(middle, if item.heading.runs_left_right { 0 } else { -90 })}>
      <MachineTag machine={item} text_size={text_size}/>
    </g>
  } else {
    <g class="label" transform={placed_at(middle, 0)}>
      <Caption item={item} em={caption_em(text_size)}/>
    </g>
  }
}

view Caption(item: Item, em: F64) {
  (name, height, top) = (name_size * em, height_size * em, -caption_height * em / 2.0)

  <Line class="name" text={item.name} size={name} y={top + baseline * name}/>
  <Line
    class="height"
    text={height_of(item)}
    size={height}
    y={top + line_height * name + baseline * height}
  />
}

pub view MachineTag(machine: Item, text_size: F64) {
  em = tag_em(text_size)
  (width, height) = (tag_width(machine) * em, tag_height * em)
  left = tag_padding * em - width / 2.0

  <g class="label tag" data-hue={checks.hue_of(machine.id)}>
    <rect x={-width / 2.0} y={-height / 2.0} width={width} height={height} rx="3"/>
    <Line class="name" text={machine.name} size={em} x={left} y={0.34 * em}/>
    <Line
      class="height"
      text={height_of(machine)}
      size={height_size * em}
      x={left + (width_of(machine.name) + gap) * em}
      y={0.34 * em}
    />
  </g>
}

pub view Sign(door: Door, middle: Point, text_size: F64) {
  turn = match door.wall {
    :left => -90
    :right => 90
    :top | :bottom => 0
  }

  <Line
    class="sign"
    text={sign_of(door)}
    size={sign_size * text_size}
    transform={placed_at(middle, turn)}
  />
}

fn sign_of(door: Door) -> Text { "{door.name} · {state_of(door.is_open, door.allows_boards)}" }

fn height_of(item: Item) -> Text {
  top = settings.units.short(item.table_height())
  if item.off_floor == 0 { top } else { "{settings.units.number(item.off_floor)} to {top}" }
}
