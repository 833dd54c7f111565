import ./garage { Door }
import ./helpers {
  across_garage, garage_with, long_garage, parked_planer, planer_garage, saw, six_inch_board, thing,
  usual,
}
import ./length { foot, inch }

fn verdict_among(items: [Item]) -> Text {
  describe_verdict(Run(long_garage([saw] + items), saw, six_inch_board), :imperial)
}

test "the things to roll aside are listed nearest first" {
  expect verdict_among([]) == "The 8 ft board goes through."
  expect verdict_among([
    thing(2, "Chest", 260, 70, 40, has_wheels: true),
    thing(3, "Cart", 145, 55, 20, has_wheels: true),
    thing(4, "Vacuum", 110, 70, 40, has_wheels: true),
  ]) == "The 8 ft board goes through once you roll aside Cart, Vacuum and Chest."
}

test "what's fixed is named, with where it is" {
  for (x, y, place) in [
    (100, 70, "the infeed path"),
    (230, 70, "the outfeed path"),
    (145, 55, "the operator’s standing room"),
  ] {
    expect verdict_among([thing(2, "Post", x, y, 90)])
      == "The 8 ft board won’t go through. Post is in {place}, and has no wheels."
  }
}

test "a door says why it doesn't help" {
  near_door = Item { ..saw, x: 305 * inch }
  door = Door { ..Door(2, :side_door, :right), offset: 60 * inch }
  for (variant, sentence) in [
    (door, "The clear space beyond Side door runs out."),
    (Door { ..door, is_open: false }, "Side door is in the outfeed path, and is shut."),
    (
      Door { ..door, allows_boards: false },
      "Side door is in the outfeed path, and boards may not use it.",
    ),
    (Door { ..door, offset: 76 * inch, is_open: false }, "The right wall is in the outfeed path."),
  ] {
    var shop = long_garage([near_door])
    shop.put_door(variant)
    expect describe_stop(Run(shop, near_door, six_inch_board), :imperial) == sentence
  }
}

test "something with nowhere to park is named" {
  van = Item {
    ..thing(2, "Van", 200, 0, 70, has_wheels: true),
    length: 13 * foot,
    width: 11 * foot,
  }

  expect describe_parking(Parking(long_garage([saw, van]), saw, six_inch_board), :imperial)
    == "With Van rolled aside, the 8 ft board goes through. No place was found in the garage for Van."
}

// Turned lengthways, a bench fits along the top wall. The stool needs no turning, and the crate
// fits nowhere.
test "each thing that's turned is named once, and nothing else is" {
  near_wall = Item { ..saw, x: 105 * inch, y: 50 * inch }
  bench = Item { ..usual(2, :workbench, 170, 10), heading: :down, has_wheels: true }
  shop = garage_with(240, 96, [near_wall, bench])
  expect describe_parking(Parking(shop, near_wall, six_inch_board), :imperial)
    == "With Workbench rolled aside, the 8 ft board goes through. Turn Workbench to fit."

  crowded = garage_with(240, 96, [
    near_wall,
    thing(3, "Stool", 140, 62, 40, has_wheels: true),
    Item { ..thing(4, "Crate", 20, 20, 40, has_wheels: true), length: 66 * inch, width: 66 * inch },
    bench,
    Item { ..bench, id: 5, name: "Table", x: 200 * inch },
  ])
  expect describe_parking(Parking(crowded, near_wall, six_inch_board), :imperial)
    == "With Crate, Stool, Workbench and Table rolled aside, the 8 ft board goes through. "
      + "Turn Workbench and Table to fit. No place was found in the garage for Crate."
}

test "parking isn't said to help if something fixed still stops the board" {
  shop = long_garage([
    saw,
    thing(2, "Cart", 220, 70, 40, has_wheels: true),
    thing(3, "Post", 250, 70, 90),
  ])
  expect describe_parking(Parking(shop, saw, six_inch_board), :imperial)
    == "The 8 ft board won’t go through. Post is in the outfeed path, and has no wheels."
}

type Gap = Int where 1 <= it <= 200

test "a difference in height is never written as nothing" (gap: Gap, units: Units) {
  for how in [Passing.over(gap), :under(gap), :hits(gap), :hangs(gap)] {
    expect not describe_passing(how, units).starts_with("0 ")
  }
}

const rolled_planer = Item { ..parked_planer, x: 81 * inch, y: 24 * inch }

// The stool is in the standing room, so it's nearer than the bench, which the board passes over.
test "what's in a rolled-out machine's place is named first, and then the nearest" {
  shop = planer_garage([
    across_garage(2, :tool_chest, 170),
    thing(3, "Stool", 96, 0, 20, has_wheels: true),
    thing(4, "Bin", 130, 30, 20, has_wheels: true),
    Item { ..usual(5, :workbench, 20, 40), has_wheels: true },
  ])

  expect describe_rolling_out(Run(shop, rolled_planer, six_inch_board), :imperial)
    == "The 8 ft board goes through once you roll out Planer and roll aside Workbench, Stool and Tool chest."
  expect describe_rolling_out(Run(planer_garage([]), rolled_planer, six_inch_board), :imperial)
    == "The 8 ft board goes through once you roll out Planer."
}

test "a working spot is given as it's measured, in either units" {
  spot = Item { ..rolled_planer, y: inch / 4, heading: :left }
  parking = Parking.rolled_out(planer_garage([]), parked_planer, spot, six_inch_board)
  expect describe_parking(parking, :imperial)
    == "With Planer rolled out, the 8 ft board goes through. "
      + "Put Planer 6 ft 9 in from the left wall and 1/4 in from the top wall, feeding left."
  expect describe_parking(parking, :metric).ends_with(
    "Put Planer 205.74 cm from the left wall and 0.6 cm from the top wall, feeding left."
  )
}

test "turning and finding no place are told after the spot" {
  crate = Item {
    ..thing(3, "Crate", 0, 30, 40, has_wheels: true),
    length: 5 * foot,
    width: 5 * foot,
  }

  shop = planer_garage([crate, across_garage(2, :tool_chest, 170)])
  expect describe_parking(
    Parking.rolled_out(shop, parked_planer, rolled_planer, six_inch_board),
    :imperial,
  )
    == "With Planer rolled out and Crate and Tool chest rolled aside, the 8 ft board goes through. "
      + "Put Planer 6 ft 9 in from the left wall and 2 ft from the top wall, feeding right. "
      + "Turn Tool chest to fit. No place was found in the garage for Crate."
}
