// Lengths, and how they're written and read.
//
// Every length is a whole number of ticks. A tick is small enough that both a millimeter and a
// sixteenth of an inch are exact, so two tables that were typed as the same height are level.
import unicode

pub const millimeter = 80
pub const centimeter = 10 * millimeter
pub const meter = 1000 * millimeter
pub const sixteenth = 127
pub const inch = 16 * sixteenth
pub const foot = 12 * inch

pub table Units | label: Str | field_unit: Str | finest: Int | step: Int {
  imperial      | "Inches"   | "in"            | sixteenth   | inch
  metric        | "Metric"   | "cm"            | millimeter  | 2 * centimeter
}

// Writes the length of a board or a lane. It rounds down, so that it never promises too much.
pub fn Units.long(self, length: Int) -> Text {
  match self {
    :imperial => {
      (feet, inches) = (length / foot, length % foot / inch)
      if feet == 0 { return "{inches} in" }
      if inches == 0 { "{feet} ft" } else { "{feet} ft {inches} in" }
    }
    :metric => "{length / meter}.{(length % meter / centimeter).zero_pad(2)} m"
  }
}

// The length that `long` writes.
pub fn Units.rounded_down(self, length: Int) -> Int {
  spec unit = if self == :imperial { inch } else { centimeter }
  claim if length >= 0 { result % unit == 0 and result <= length < result + unit }

  length - length % (if self == :imperial { inch } else { centimeter })
}

// Writes the sample's length to a sixteenth or a millimeter, so that it doesn't look the same as a
// limit that it's just over.
pub fn Units.sample_length(self, length: Int) -> Text {
  if @rounded_down(length) == length { @long(length) } else { @short(length) }
}

// Writes a distance from a wall so that it reads back exactly, with more decimals if it needs them.
pub fn Units.exact(self, distance: Int) -> Text {
  if distance % @finest == 0 {
    return if self == :imperial { @sample_length(distance) } else { @short(distance) }
  }

  amount = F64(distance) / F64(if self == :imperial { inch } else { centimeter })

  // Four decimals are finer than a tick in either unit.
  decimals = [1, 2, 3].first_where(count => @read(amount.to_fixed(count)) == distance) else 4
  "{amount.to_fixed(decimals)} {@field_unit}"
}

// Writes a height or a width, to the nearest sixteenth of an inch or millimeter.
pub fn Units.short(self, length: Int) -> Text { "{@number(length)} {@field_unit}" }

// The same as `short`, without the unit, as it's shown in a field.
pub fn Units.number(self, length: Int) -> Text {
  match self {
    :imperial => with_fraction(nearest(length, sixteenth))
    :metric => {
      millimeters = nearest(length, millimeter)
      if millimeters % 10 == 0 {
        "{millimeters / 10}"
      } else {
        "{millimeters / 10}.{millimeters % 10}"
      }
    }
  }
}

// Writes a range of lengths, rounded inward so that both ends can be typed as they're shown.
pub fn Units.range(self, least: Int, most: Int) -> Text {
  "{@number(least.ceil_div(@finest) * @finest)} to {@short(most / @finest * @finest)}"
}

// The length that `short` and `number` write.
pub fn Units.as_shown(self, length: Int) -> Int { nearest(length, @finest) * @finest }

pub fn Units.area(self, square_ticks: Int) -> Text {
  match self {
    :imperial => "{(F64(square_ticks) / F64(foot * foot)).to_fixed(1)} sq ft"
    :metric => "{(F64(square_ticks) / F64(meter * meter)).to_fixed(2)} m²"
  }
}

// Rounds a position to the grid that things are dragged on.
pub fn Units.snap(self, position: Int) -> Int { nearest(position, @step) * @step }

fn nearest(length: Int, unit: Int) -> Int { (length + unit / 2).floor_div(unit) }

fn with_fraction(sixteenths: Int) -> Text {
  whole = sixteenths / 16
  var numerator = sixteenths % 16, denominator = 16
  if numerator == 0 { return "{whole}" }
  while numerator % 2 == 0 { (numerator, denominator) = (numerator / 2, denominator / 2) }

  if whole == 0 { "{numerator}/{denominator}" } else { "{whole} {numerator}/{denominator}" }
}

// Longer spellings come first, so that "mm" isn't read as "m".
const unit_marks: List<(Text, Int)> = [
  ("mm", millimeter),
  ("cm", centimeter),
  ("m", meter),
  ("inches", inch),
  ("inch", inch),
  ("in", inch),
  ("\"", inch),
  ("\u{2033}", inch),
  ("”", inch),
]

const foot_marks: List<Text> = ["feet", "foot", "ft", "'", "′", "’"]

// From one eighth up to seven.
const eighth_signs: List<Text> = ["⅛", "¼", "⅜", "½", "⅝", "¾", "⅞"]

// Reads what a woodworker would type, such as `34 1/2`, `8'-6½"` or `900 mm`. A bare number is in
// the unit that the field shows.
pub fn Units.read(self, typed: Str) -> Int? {
  var text = unicode.trim(typed).lower_ascii()

  // The spaces keep a sign's digits apart from any that are next to it.
  for i, sign in eighth_signs { text = text.replace(sign, " {i + 1}/8 ") }

  for mark in foot_marks {
    if text.cut_text(mark) is (feet, some(rest)) { return read_feet(feet, rest) }
  }

  for (mark, unit) in unit_marks {
    if text.strip_suffix(mark) is some(number) { return read_amount(number, unit) }
  }

  read_amount(text, if self == :imperial { inch } else { centimeter })
}

fn read_feet(feet: Str, rest: Str) -> Int? {
  whole = try read_amount(feet, foot)
  if rest.is_blank() { return whole }
  inches = rest.trim().strip_prefix("-") else rest
  for (mark, unit) in unit_marks {
    if unit == inch and inches.strip_suffix(mark) is some(number) {
      return whole + try read_amount(number, inch)
    }
  }

  whole + try read_amount(inches, inch)
}

// Reads `34.5`, `1/2`, `34 1/2` or `34-1/2` of a unit.
fn read_amount(text: Str, unit: Int) -> Int? {
  amount = match text.replace("-", " - ").words().list() {
    [number] => try (read_fraction(number) else read_decimal(number))
    [whole, part] | [whole, "-", part] => try read_decimal(whole) + try read_fraction(part)
    else => return none
  }

  // Nothing in a garage is near this size, and the limit keeps sums of lengths from overflowing.
  if amount > 1e9 { return none }
  (amount * F64(unit)).round().to_int()
}

fn read_fraction(text: Str) -> F64? {
  (above, some(below)) = text.cut('/') else return none
  denominator = try read_decimal(below)
  if denominator == 0.0 { return none }
  try read_decimal(above) / denominator
}

// A comma is a decimal mark, unless it could be the one in "1,200".
fn read_decimal(text: Str) -> F64? {
  if not text.bytes.all(c => c is '0'..='9' | '.' | ',') { return none }
  if text.cut(',') is (_, some(decimals)) and decimals.size == 3 { return none }
  text.replace(",", ".").to_float()
}
