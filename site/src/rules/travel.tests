import ./helpers { long_garage, saw, six_inch_board, thing }
import ./item { Item }
import ./length { inch }

fn travel_past(item: Item) -> Travel { Travel(Run(long_garage([saw, item]), saw, six_inch_board)) }

test "a board slides until it meets something tall" {
  travel = travel_past(thing(2, "Chest", 230, 70, 40))
  expect travel.distance == 50 * inch and travel.contact(six_inch_board.length) == 50 * inch
}

test "a board slides all the way over something low" {
  travel = travel_past(thing(2, "Stool", 230, 70, 20))
  expect travel.distance == six_inch_board.length and travel.contact(six_inch_board.length) is none
}

test "a board doesn't start if there's no room to line it up" {
  travel = travel_past(thing(2, "Chest", 100, 70, 40))
  expect travel.distance == 0 and travel.contact(six_inch_board.length) == -68 * inch
}

test "a board doesn't start if the operator has nowhere to stand" {
  travel = travel_past(thing(2, "Stool", 145, 55, 20))
  expect travel.distance == 0 and not travel.can_stand
}
