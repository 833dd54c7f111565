test "names look alike whatever their case, their spacing or the way that an accent was typed" {
  for name in ["red café", " Red  Café ", "Red\tCafe\u{301}", "Red\u{a0}Café"] {
    expect is_among(name, ["Red Café"])
  }

  for name in ["Red Cafe", "RedCafé", "Red Café 2"] { expect not is_among(name, ["Red Café"]) }
}

test "a name that's as long as can be is shortened to take a number" {
  long: Name = "é".repeat(30)
  expect free_name(long, [long]) == "{"é".repeat(25)} 2"
}

// Every character below U+3100 that's drawn as a space or as nothing, by Unicode's own tables.
fn unseen_characters() -> List<Char> {
  List
    .filled_by(0x3100, code => code)
    .filter_map(code => Char.of(code))
    .filter(c => c.is_space() or unicode.is_default_ignorable(c))
}

test "no character that can't be seen makes a name different, or makes a name at all" {
  for c in unseen_characters() {
    expect is_among("{c}Red {c}Café{c}", ["Red Café"])
    expect looks_blank("{c}") and looks_blank(" {c}") and not looks_blank("{c}2")
  }
}
