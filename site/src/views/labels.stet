// The name and the height that are written on each thing in the plan.
import ../rules/geometry { span }
import ../rules/item { Item }
import ../rules/length { foot, inch }
import ../state/checks
import ../state/settings
import ./drawing { drawn }

pub view Label(item: Item) {
  if item.is_machine() { <MachineLabel machine={item}/> } else { <PlainLabel item={item}/> }
}

// A deep thing's label is near its top, since boards mostly cross its middle.
view PlainLabel(item: Item) {
  body = item.body()
  y = min(body.y.middle(), body.y.low + foot)

  <g class="label" transform="translate({drawn(body.x.middle())} {drawn(y)})">
    <text class="name" y="-0.15em">{item.name}</text>
    <text class="height" y="1.05em">{height_of(item)}</text>
  </g>
}

// A machine's label is behind it, away from both its lane and its operator.
view MachineLabel(machine: Item) {
  behind = machine.block(
    span(0, machine.length),
    span(machine.width, machine.width + 11 * inch),
    span(0, 0),
  )

  turn = if machine.heading.is_level { 0 } else { -90 }

  <g transform="translate({drawn(behind.x.middle())} {drawn(behind.y.middle())}) rotate({turn})">
    <MachineTag machine={machine}/>
  </g>
}

pub view MachineTag(machine: Item) {
  // SVG can't size a box to its text, so this goes by the width of an average letter.
  width = 1.4 + 0.57 * F64(machine.name.char_count()) + 0.44 * F64(height_of(machine).size)

  <g class="label tag" data-hue={checks.hue_of(machine.id)}>
    <rect x="{-width / 2.0}em" y="-0.75em" width="{width}em" height="1.5em" rx="3"/>
    <text y="0.34em">
      <tspan class="name">{machine.name}</tspan>
      <tspan class="height" dx="0.4em">{height_of(machine)}</tspan>
    </text>
  </g>
}

fn height_of(item: Item) -> Text {
  top = settings.units.short(item.table_height())
  if item.off_floor == 0 { top } else { "{settings.units.number(item.off_floor)} to {top}" }
}
