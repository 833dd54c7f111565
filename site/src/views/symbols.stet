// How each kind of thing looks from above.
import ../rules/item { Item }
import ./drawing { Footprint, drawn }

pub view Symbol(item: Item) {
  (length, width) = (drawn(item.length), drawn(item.width))

  <g
    class="symbol"
    data-kind={item.kind.name}
    class.machine={item.is_machine()}
    class.hung={item.off_floor > 0}
  >
    if item.has_wheels {
      <g transform={own_frame(item)}><Wheels length={length} width={width}/></g>
    }
    <Footprint class="body" block={item.body()} rx={corner_radius(item)}/>
    if not item.head().is_empty() { <Footprint class="head" block={item.head()} rx="0.8"/> }
    <g class="details" transform={own_frame(item)}>
      <Details item={item} length={length} width={width}/>
    </g>
  </g>
}

fn corner_radius(item: Item) -> F64 {
  shorter = drawn(min(item.length, item.width))
  match item.kind {
    :car | :water_heater => shorter / 5.0
    else => min(1.2, shorter / 5.0)
  }
}

// In this frame, x runs from the infeed end, and y from the operator's side.
fn own_frame(item: Item) -> Text {
  body = item.body()
  flip = if item.stands_left { 1 } else { -1 }
  "translate({drawn(body.x.middle())} {drawn(body.y.middle())}) rotate({90 * Int(item.heading)}) "
    + "scale(1 {flip}) translate({-drawn(item.length) / 2.0} {-drawn(item.width) / 2.0})"
}

view Wheels(length: F64, width: F64) {
  for i, x in [length * 0.18, length * 0.82] key i {
    <rect class="wheel" x={x - 2.0} y="-1.3" width="4" height="3" rx="1"/>
    <rect class="wheel" x={x - 2.0} y={width - 1.7} width="4" height="3" rx="1"/>
  }
}

view Details(item: Item, length: F64, width: F64) {
  lane = width * F64(item.kind.build?.lane else 50) / 100.0
  (middle, radius) = (length / 2.0, min(length, width) / 2.0)

  match item.kind {
    :table_saw => {
      <path d="M0 {lane - 6.0}h{length}M0 {lane + 6.0}h{length}"/>
      <rect class="steel" x={middle - 6.0} y={lane - 1.8} width="12" height="3.6" rx="1.8"/>
      <path class="cutter" d="M{middle - 4.5} {lane}h9"/>
    }
    :planer | :drum_sander => <path class="cutter" d="M{middle} 2V{width - 2.0}"/>
    :jointer => {
      <rect class="steel" x="1" y={lane - 4.0} width={max(0.0, length - 2.0)} height="8"/>
      <path class="cutter" d="M{middle} {lane - 4.0}v8"/>
    }
    :bandsaw | :router_table => <circle class="cutter" cx={middle} cy={lane} r="1.2"/>
    :miter_saw => {
      <path d="M0 {width * 0.65}h{length}"/>
      <path class="cutter" d="M{middle} {width * 0.15}V{width * 0.7}"/>
    }
    :workbench | :outfeed_table | :lumber_rack => {
      for plank in 1..5 { <path d="M0 {width * F64(plank) / 5.0}h{length}"/> }
    }
    :shelves | :tool_chest | :cart => {
      <rect x={length * 0.08} y={width * 0.12} width={length * 0.84} height={width * 0.76}/>
    }
    :drill_press | :water_heater | :dust_collector => {
      <circle cx={middle} cy={width / 2.0} r={radius * 0.8}/>
      <circle cx={middle} cy={width / 2.0} r={radius * 0.25}/>
    }
    :post => <path d="M0 0L{length} {width}M0 {width}L{length} 0"/>
    :car => {
      <rect
        class="steel"
        x={length * 0.12}
        y={width * 0.1}
        width={length * 0.62}
        height={width * 0.8}
        rx="12"
      />
      <rect
        class="roof"
        x={length * 0.22}
        y={width * 0.14}
        width={length * 0.38}
        height={width * 0.72}
        rx="7"
      />
    }
  }
}
