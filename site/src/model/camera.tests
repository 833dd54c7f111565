import ../rules/helpers { inches }

test "a higher point is drawn straight above a lower one" {
  (low, high) = (Camera(30).project(inch, inch, 0), Camera(30).project(inch, inch, 10 * inch))
  expect high.0 == low.0 and (low.1 - high.1).to_fixed(2) == "8.09"
}

test "a board is drawn after the bench that it lies on, from any side" (degrees: u8) {
  (board, bench) = (inches((0, 96), (10, 16), (34, 36)), inches((30, 60), (0, 30), (0, 34)))
  expect Camera(Int(degrees) * 2).back_to_front([board, bench]) == [1, 0]
}

test "which of two cabinets is in front depends on the side" {
  cabinets = [inches((0, 30), (20, 40), (0, 70)), inches((0, 30), (0, 20), (0, 70))]
  expect Camera(20).back_to_front(cabinets) == [1, 0]
  expect Camera(200).back_to_front(cabinets) == [0, 1]
}
