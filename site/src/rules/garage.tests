const window = Door { ..Door(1, :window, :right), offset: 2 * foot }

fn is_solid_at(door: Door, x: Int, y: Int, z: Int) -> Bool {
  garage = Garage { width: 20 * foot, depth: 12 * foot, doors: [door] }
  is_solid(garage.barriers(), Point { x: x * inch, y: y * inch, z: z * inch })
}

test "an open window is clear within its frame, as far as the space outside goes" {
  expect not is_solid_at(window, 240, 24, 36) and not is_solid_at(window, 311, 59, 71)
  expect is_solid_at(window, 312, 40, 50)
  expect is_solid_at(window, 241, 23, 50) and is_solid_at(window, 241, 60, 50)
  expect is_solid_at(window, 241, 40, 35) and is_solid_at(window, 241, 40, 72)
}

test "a window is solid if it's shut, or if boards aren't allowed through" {
  expect is_solid_at(Door { ..window, is_open: false }, 240, 40, 50)
  expect is_solid_at(Door { ..window, allows_boards: false }, 240, 40, 50)
}

test "each wall's window leads outward" {
  expect not is_solid_at(Door { ..window, wall: :top }, 40, -72, 50)
  expect not is_solid_at(Door { ..window, wall: :bottom }, 40, 144 + 71, 50)
  expect not is_solid_at(Door { ..window, wall: :left }, -72, 40, 50)
  expect is_solid_at(Door { ..window, wall: :left }, 241, 40, 50)
}

test "a shut door isn't opened by an open one in the same place" {
  shut = Door { ..window, id: 2, offset: 3 * foot, is_open: false }
  barriers = Garage { width: 20 * foot, depth: 12 * foot, doors: [window, shut] }.barriers()
  expect not is_solid(barriers, Point { x: 241 * inch, y: 35 * inch, z: 50 * inch })
  expect is_solid(barriers, Point { x: 241 * inch, y: 36 * inch, z: 50 * inch })
}

test "a door that's wider than its wall doesn't lead round the corner" {
  wide = Door { ..window, offset: 0, width: 15 * foot }
  expect not is_solid_at(wide, 241, 143, 50) and is_solid_at(wide, 241, 144, 50)
}
