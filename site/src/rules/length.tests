const imperial = Units.imperial
const metric = Units.metric

test "an inch is 25.4 millimeters exactly" { expect 10 * inch == 254 * millimeter }

test "a board's length is rounded down" {
  expect imperial.long(8 * foot) == "8 ft"
  expect imperial.long(8 * foot - 1) == "7 ft 11 in"
  expect imperial.long(5 * inch) == "5 in"
  expect metric.long(8 * foot) == "2.43 m"
  expect metric.long(3 * meter + 5 * centimeter) == "3.05 m"
}

type Longest = Int where 0 <= it <= 40 * meter

test "a longest board that's typed back in is never too long" (units: Units, length: Longest) {
  expect units.read(units.long(length)) == units.rounded_down(length)
}

test "the sample's length isn't rounded to a whole inch or centimeter" {
  expect imperial.sample_length(8 * foot) == "8 ft"
    and imperial.sample_length(8 * foot + inch / 2) == "96 1/2 in"
  expect metric.sample_length(2 * meter) == "2.00 m"
    and metric.sample_length(8 * foot) == "243.8 cm"
}

test "a position has the usual figure if that's exact, and else as few decimals as it needs" {
  expect imperial.exact(81 * inch) == "6 ft 9 in" and imperial.exact(inch / 4) == "1/4 in"
  expect metric.exact(152 * centimeter) == "152 cm" and metric.exact(81 * inch) == "205.74 cm"
  expect imperial.exact(2119 * millimeter) == "83.425 in" and metric.exact(1) == "0.001 cm"
}

test "a position reads back exactly" (units: Units, distance: Longest) {
  for tick in distance..distance + 100 { expect units.read(units.exact(tick)) == tick }
}

test "a height is written with a fraction or a decimal" {
  expect imperial.short(34 * inch + 8 * sixteenth) == "34 1/2 in"
  expect imperial.short(12 * sixteenth) == "3/4 in"
  expect imperial.short(0) == "0 in"
  expect metric.short(34 * inch) == "86.4 cm"
  expect metric.short(90 * centimeter) == "90 cm"
}

test "a range is rounded inward" {
  expect imperial.range(2 * meter, 15 * meter) == "78 3/4 to 590 1/2 in"
  expect metric.range(foot, 24 * foot) == "30.5 to 731.5 cm"
}

test "an area is in square feet or square meters" {
  expect imperial.area(3 * foot * 18 * inch) == "4.5 sq ft"
  expect metric.area(2 * meter * 75 * centimeter) == "1.50 m²"
}

test "a position snaps to the nearest line of the grid" {
  expect imperial.snap(inch + inch / 2) == 2 * inch
  expect imperial.snap(-inch - 1) == -inch
  expect metric.snap(29 * millimeter) == 2 * centimeter
}

test "a length can be typed in many ways" {
  for typed in ["34.5", "34,5", "34 1/2", " 34-1/2\" ", "2' 10 1/2\"", "2ft 10.5in", "876.3 MM"] {
    expect imperial.read(typed) == 34 * inch + inch / 2
  }

  expect imperial.read("8′") == 8 * foot
  expect imperial.read("2.4m") == 240 * centimeter
  expect metric.read("90") == 90 * centimeter
  expect metric.read("3/4 in") == 12 * sixteenth
}

test "anything else is refused" {
  for typed in [
    "",
    "tall",
    "-3",
    "1/0",
    "3 4",
    "1e3",
    "nan",
    "1,200 mm",
    "2' 5 cm",
    "9".repeat(30),
  ] {
    expect imperial.read(typed) is none
  }
}

test "what a field shows reads back as the same length" (count: u16) {
  expect imperial.read(imperial.number(Int(count) * sixteenth)) == Int(count) * sixteenth
  expect metric.read(metric.number(Int(count) * millimeter)) == Int(count) * millimeter
}

test "no text is read as a negative length" (units: Units, typed: Text) {
  if units.read(typed) is some(length) { expect length >= 0 }
}

test "a length can be typed as it's marked on a drawing" {
  for typed in [`8'-6"`, `8' - 6"`, "8 feet 6 inches"] { expect imperial.read(typed) == 102 * inch }

  expect imperial.read(`8'-6 1/2"`) == 102 * inch + inch / 2
  for typed in ["34½", "34 ½ in"] { expect imperial.read(typed) == 34 * inch + inch / 2 }

  for typed in [
    "-6",
    "8'-",
    `8'--6"`,
    `8'-"`,
    `-8'-6"`,
    "-½",
    "½5",
    "3½½",
    "1/½",
    "8 feet 6 feet",
  ] {
    expect (typed, imperial.read(typed)) == (typed, none)
  }
}

const signs: List<Text> = ["", "⅛", "¼", "⅜", "½", "⅝", "¾", "⅞"]

type Eighths = Int where 0 <= it <= 7

test "feet, inches and eighths read the same however they're spelled" (
  units: Units,
  feet: u8,
  inches: u8,
  eighths: Eighths,
) {
  sign = signs[eighths]
  rest = Int(inches) * inch + eighths * 2 * sixteenth
  for fraction in [sign[..], " {sign}", " {eighths}/8", "-{eighths}/8"] {
    for inch_mark in [`"`, "\u{2033}", " in", " inch", " Inches"] {
      tail = "{inches}{fraction}{inch_mark}"
      expect units.read(tail) == rest and units.read("-{tail}") is none
      for foot_mark in ["'", "’", "ft", " foot", " FEET"] {
        head = "{feet}{foot_mark}"
        for joint in ["", " ", "-", " - ", "- ", " -"] {
          expect units.read("{head}{joint}{tail}") == Int(feet) * foot + rest
          expect units.read("-{head}{joint}{tail}") is none
          expect units.read("{head}-{joint}-{tail}") is none
          expect units.read("{head}{joint}-") is none
        }
      }
    }
  }
}
