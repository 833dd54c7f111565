test "names look alike whatever their case, their spacing or the way that an accent was typed" {
  for name in ["red café", " Red  Café ", "Red\tCafe\u{301}", "Red\u{a0}Café"] {
    expect is_among(name, ["Red Café"])
  }

  for name in ["Red Cafe", "RedCafé", "Red Café 2"] { expect not is_among(name, ["Red Café"]) }
}

test "a name that's as long as can be is shortened to take a number" {
  long: Name = "é".repeat(30)
  expect free_name(long, [long]) == "{"é".repeat(25)} 2"
}
