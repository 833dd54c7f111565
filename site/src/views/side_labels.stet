// Everything that's written in the side view. It's laid out together, so that none of it overlaps.
import ../rules/geometry { Block, Point, Span, span }
import ../rules/item { Item }
import ../rules/labeling { Label, arrange }
import ../rules/length { Units, inch }
import ../rules/passing { passing }
import ../rules/run { Run }
import ../rules/travel { Travel }
import ../rules/wording { describe_passing }
import ../state/settings
import ./drawing { drawn, lengthwise, upward }
import ./lettering { Line, baseline, gap, kept_in_view, line_height, ticks, width_of }

// The sizes are in ems.
table Style | class: Literal | size: F64 {
  own       | "own"          | 1.0
  measure   | "measure"      | 0.92
  caption   | "caption"      | 0.92
  hits      | "caption hits" | 0.92
}

const note_size = 0.88

// `middle` is where it's wanted, and it may slide `along` the lane. `distance` is from the cutter.
data Legend {
  style: Style,
  name: Text,
  note: Text? = none,
  middle: Point,
  along: Span,
  is_blocker: Bool = false,
  distance: Int = 0,
}

// `across` and `sky` are what's in view, and `text_size` is the size of an em, in inches.
pub view SideLabels(run: Run, travel: Travel, across: Span, sky: Span, text_size: F64) {
  em = if lettering.is_phone { 1.3 * text_size } else { text_size }
  legends = [own_height(run, em, settings.units)]
    + clear_distances(run, travel, across, em, settings.units)
    + run.others.filter_map(item => caption(run, item, settings.units))

  for (i, box) in laid_out(legends, run, across, sky, em) key i {
    <Written legend={legends[i]} box={box} em={em}/>
  }
}

view Written(legend: Legend, box: Block, em: F64) {
  <g class={legend.style.class} transform="translate({drawn(box.x.middle())} {drawn(box.y.low)})">
    <Line class="name" text={legend.name} size={legend.style.size * em} y={baseline * em}/>
    if legend.note is some(note) {
      <Line class="note" text={note} size={note_size * em} y={(line_height + baseline) * em}/>
    }
  </g>
}

fn own_height(run: Run, em: F64, units: Units) -> Legend {
  lane = run.lane
  Legend {
    style: :own,
    name: units.short(lane.height.low),
    middle: Point { x: lane.cutter, y: ticks(1.7 * em) - lane.height.low, z: 0 },
    along: lengthwise(lane, run.machine.body()),
  }
}

// A distance's line may run out of view, but its figure doesn't.
fn clear_distances(run: Run, travel: Travel, across: Span, em: F64, units: Units) -> List<Legend> {
  sides = [("infeed", span(-travel.infeed, 0)), ("outfeed", span(0, travel.outfeed))]
  sides.filter(((_, clear)) => clear.size() > 0).map(((side, clear)) => {
    ends = lengthwise(run.lane, run.lane.stretch(clear.low, clear.high))
    Legend {
      style: :measure,
      name: "{units.long(clear.size())} {side}",
      middle: Point {
        x: ends.common(across).middle(),
        y: ticks(10.4 - (baseline - line_height / 2.0) * em),
        z: 0,
      },
      along: across,
    }
  })
}

fn caption(run: Run, item: Item, units: Units) -> Legend? {
  how = try passing(run.lane, item, run.board.length)
  body = item.body()
  (along, past_cutter) = (lengthwise(run.lane, body), run.lane.along(body))
  Legend {
    style: if how is :hits(_) | :hangs(_) { :hits } else { :caption },
    name: item.name,
    note: describe_passing(how, units),
    middle: Point { x: along.middle(), y: -min(body.z.middle(), body.z.low + 17 * inch), z: 0 },
    along,
    is_blocker: run.is_blocked_by(item, run.board.length),
    distance: max(0, max(past_cutter.low, -past_cutter.high)),
  }
}

// The position in the list and the box of each legend that there's room for, off the board's path.
// The blockers' come first, and then those nearest the cutter.
fn laid_out(legends: [Legend], run: Run, across: Span, sky: Span, em: F64) -> List<(Int, Block)> {
  order = List
    .filled_by(legends.size, i => i)
    .sorted_by(i => (not legends[i].is_blocker, legends[i].distance))
  path = lengthwise(run.lane, run.lane.path(run.board.length))
  boxes = arrange(order.map(i => legends[i].label(across, sky, em)), [
    Block { x: path, y: upward(run.lane.height), z: span(0, 1) },
  ])
  List
    .filled_by(order.size, at => at)
    .filter_map(at => (order[at], try boxes[at]))
    .sorted_by(placed => placed.0)
}

// A distance stays on its line, and anything else may be at any height that's in view.
fn Legend.label(self, across: Span, sky: Span, em: F64) -> Label {
  width = max(width_of(@name) * @style.size, width_of(@note else "") * note_size) + gap
  height = if @note is none { line_height } else { 2.0 * line_height }
  (half_width, half_height) = (ticks(width * em / 2.0), ticks(height * em / 2.0))
  Label {
    outline: Block {
      x: span(0, 0).grown(half_width),
      y: span(0, 0).grown(half_height),
      z: span(0, 1),
    },
    wanted: @middle,
    places: Block {
      x: kept_in_view(@along, half_width, across),
      y: if @style == :measure {
        span(@middle.y, @middle.y + 1)
      } else {
        upward(sky).grown(-half_height)
      },
      z: span(0, 1),
    },
  }
}
