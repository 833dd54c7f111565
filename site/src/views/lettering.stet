// Text whose size is known before it's drawn, so that a drawing's labels can be kept apart.
import unicode
import ../rules/geometry { Span, span }
import ../rules/length { inch }

// These are in ems. A line's baseline is measured from its top, and the gap is between two labels.
pub const line_height = 1.25
pub const baseline = 0.95
pub const gap = 0.4

// A phone's drawings are small, so their lettering is made larger.
pub var is_phone = false

task follow_width {
  loop {
    @is_phone = Window.matches_media("(width < 40rem)")
    await Window.wait_for(["resize"])
  }
}

// It's set to the width that it was given room for, whatever the font.
pub view Line(text: Str, size: F64, ...text) {
  <text
    style.font-size="{size}px"
    textLength={width_of(text) * size}
    lengthAdjust="spacingAndGlyphs"
    ...
  >
    {text}
  </text>
}

// About how many ems wide some text is.
pub fn width_of(text: Str) -> F64 {
  var width = 0.0
  for letter in text.chars {
    width += match letter {
      ' ' | 'i' | 'j' | 'l' | 'I' | '.' | ',' | '/' => 0.27
      'f' | 'r' | 't' | '-' => 0.33
      'm' | 'w' | 'M' | 'W' => 0.85
      'A'..='Z' => 0.69
      else => 0.56 * F64(unicode.char_width(letter))
    }
  }

  width
}

pub fn ticks(inches: F64) -> Int {
  (inches * F64(inch)).ceil().to_int() else panic("it's a small size")
}

// The places for a label's middle that are nearest to `wanted`, and leave all of it in view.
pub fn kept_in_view(wanted: Span, half_size: Int, in_view: Span) -> Span {
  room = in_view.grown(-min(half_size, in_view.size() / 2))
  span(wanted.low.clamp(room.low, room.high), wanted.high.clamp(room.low, room.high) + 1)
}
