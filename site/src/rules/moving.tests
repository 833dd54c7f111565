import ./garage { Door, Wall }
import ./helpers { long_garage, saw, thing }
import ./length { inch }

const with_stool = long_garage([saw, thing(2, "Stool", 20, 20, 20)])

fn stool_after(dx: Int, dy: Int, units: Units) -> (Int, Int)? {
  stool = try Drag { thing: :item(2), dx, dy, units }.applied_to(with_stool).item(2)
  (stool.x, stool.y)
}

test "a dragged thing lands on the grid, and stays in the garage" {
  expect stool_after(10 * inch + 300, -50 * inch, :imperial) == (30 * inch, 0)
}

test "it lands against a neighbor that's off the grid" {
  expect stool_after(175 * inch - 300, 0, :metric)?.0 == 195 * inch
  expect stool_after(133 * inch + 300, 0, :metric)?.0 == 153 * inch
}

test "a door only slides along its wall" {
  var with_door = copy with_stool
  with_door.put_door(Door(3, :side_door, :left))
  drag = Drag { thing: :door(3), dx: 50 * inch, dy: 20 * inch, units: :imperial }
  expect drag.applied_to(with_door).door(3)?.offset == 20 * inch
  expect drag.applied_to(with_stool) == with_stool
}

type Offset = Int where 0 <= it <= 100 * inch

test "a push across a door's wall leaves the door where it was" (
  wall: Wall,
  offset: Offset,
  push: i16,
  units: Units,
) {
  var with_door = copy with_stool
  with_door.put_door(Door { ..Door(3, :side_door, wall), offset })
  (dx, dy) = if wall.runs_left_right { (0, Int(push)) } else { (Int(push), 0) }
  expect Drag { thing: :door(3), dx, dy, units }.applied_to(with_door) == with_door
}
