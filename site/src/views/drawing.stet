// What the drawings have in common. They're all measured in inches, whatever units are shown.
import ../rules/geometry { Block, Span, span }
import ../rules/lane { Lane }
import ../rules/length { inch }

pub fn drawn(ticks: Int) -> F64 { F64(ticks) / F64(inch) }

pub fn view_box(x: Span, y: Span) -> Text {
  "{drawn(x.low)} {drawn(y.low)} {drawn(x.size())} {drawn(y.size())}"
}

// The side view runs the same way as the plan does: left to right, or else top to bottom.
pub fn lengthwise(lane: Lane, block: Block) -> Span {
  if lane.heading.runs_left_right { block.x } else { block.y }
}

// A drawing's y goes downward, so heights are negative.
pub fn upward(heights: Span) -> Span { span(-heights.high, -heights.low) }

pub view Rect(across: Span, down: Span, ...rect) {
  <rect
    x={drawn(across.low)}
    y={drawn(down.low)}
    width={drawn(across.size())}
    height={drawn(down.size())}
    ...
  />
}

// A block as it's seen from above.
pub view Footprint(block: Block, ...rect) {<Rect across={block.x} down={block.y} .../>}
