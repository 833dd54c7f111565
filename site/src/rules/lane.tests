import ./catalog { Kind }
import ./helpers { inches, saw, six_inch_board }

// Its table is from 100 to 130 across the plan, from 60 to 100 down it, and 34 inches high.
const saw_at_100 = Item { ..saw, x: 100 * inch }
const lane = Lane(saw_at_100, six_inch_board, 24 * inch)

test "a board needs its own length on each side of the blade" {
  expect lane.path(8 * foot) == inches((19, 211), (75, 81), (34, 36))
}

test "a saw's operator stands at the infeed end, beside the board" {
  expect lane.standing_room == inches((76, 100), (51, 75), (0, 78))
  turned = Lane(Item { ..saw_at_100, heading: :up, stands_left: false }, six_inch_board, 24 * inch)
  expect turned.standing_room == inches((125, 149), (90, 114), (0, 78))
  expect turned.board_at(2 * foot, 0) == inches((119, 125), (75, 99), (34, 36))
}

test "a planer's operator stands beside it" {
  planer = Item { ..Item(1, :planer), x: 100 * inch, y: 60 * inch }
  expect Lane(planer, six_inch_board, 24 * inch).standing_room
    == inches((103, 127), (36, 60), (0, 78))
}

test "a board passes over what's level with the table, and not over anything taller" {
  level = inches((160, 180), (70, 90), (0, 34))
  expect lane.limit(level) == endless
  expect lane.limit(Block { ..level, z: span(0, 34 * inch + 1) }) == 45 * inch
}

test "a board passes under what hangs above it" {
  expect lane.limit(inches((160, 180), (70, 90), (36, 60))) == endless
  expect lane.limit(inches((160, 180), (70, 90), (35, 60))) == 45 * inch
}

test "a board passes beside what only touches its edge" {
  expect lane.limit(inches((20, 40), (81, 90), (0, 60))) == endless
  expect lane.limit(inches((20, 40), (80, 90), (0, 60))) == 75 * inch
}

test "even a low thing in the standing room stops every board" {
  expect lane.limit(inches((80, 90), (55, 60), (0, 4))) == 0
}

// The claims take each kind's lane and stance from the catalog, so they can't notice a wrong one.
test "each kind of machine has its lane and its operator where they were measured" {
  for (kind, middle, operator) in [
    (Kind.table_saw, 45, (-24, 18)),
    (:planer, 50, (38, -24)),
    (:jointer, 40, (38, -24)),
    (:bandsaw, 65, (-24, 38)),
    (:miter_saw, 35, (38, -24)),
    (:router_table, 45, (38, -24)),
    (:drum_sander, 45, (38, -24)),
  ] {
    machine = Item { ..Item(1, kind), length: 100 * inch, width: 100 * inch }
    measured = Lane(machine, six_inch_board, 24 * inch)
    expect measured.across.middle() == middle * inch
    expect measured.standing_room.corner()
      == Point { x: operator.0 * inch, y: operator.1 * inch, z: 0 }
  }
}

test "a board that overhangs the table moves the operator out with it" {
  planer = Item { ..Item(1, :planer), x: 100 * inch, y: 60 * inch }
  sheet = Board { ..six_inch_board, width: 48 * inch }
  expect Lane(planer, sheet, 24 * inch).standing_room == inches((103, 127), (23, 47), (0, 78))
}
