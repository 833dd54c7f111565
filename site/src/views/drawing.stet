// What the drawings have in common. They're all measured in inches, whatever units are shown.
import ../rules/geometry { Block, Span }
import ../rules/length { inch }

pub fn drawn(ticks: Int) -> F64 { F64(ticks) / F64(inch) }

pub fn view_box(x: Span, y: Span) -> Text {
  "{drawn(x.low)} {drawn(y.low)} {drawn(x.size())} {drawn(y.size())}"
}

pub view Rect(across: Span, down: Span, ...rect) {
  <rect
    x={drawn(across.low)}
    y={drawn(down.low)}
    width={drawn(across.size())}
    height={drawn(down.size())}
    ...
  />
}

// A block as it's seen from above.
pub view Footprint(block: Block, ...rect) {<Rect across={block.x} down={block.y} .../>}
