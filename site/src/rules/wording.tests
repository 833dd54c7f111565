import ./garage { Door }
import ./helpers { garage_with, plank, saw, shop_with, thing, usual }
import ./length { foot, inch }

fn verdict_among(items: [Item]) -> Text {
  describe_verdict(Run(shop_with([saw] + items), saw, plank), :imperial)
}

test "the things to roll aside are listed nearest first" {
  expect verdict_among([]) == "The 8 ft board goes through."
  expect verdict_among([
    thing(2, "Chest", 260, 70, 40, has_wheels: true),
    thing(3, "Cart", 145, 55, 20, has_wheels: true),
    thing(4, "Vacuum", 110, 70, 40, has_wheels: true),
  ]) == "The 8 ft board goes through once you roll aside Cart, Vacuum and Chest."
}

test "what's fixed is named, with where it is" {
  for (x, y, place) in [
    (100, 70, "the infeed path"),
    (230, 70, "the outfeed path"),
    (145, 55, "the operator’s standing room"),
  ] {
    expect verdict_among([thing(2, "Post", x, y, 90)])
      == "The 8 ft board won’t go through. Post is in {place}, and has no wheels."
  }
}

test "a door says why it doesn't help" {
  near_door = Item { ..saw, x: 305 * inch }
  door = Door { ..Door(2, :side_door, :right), offset: 60 * inch }
  for (variant, sentence) in [
    (door, "The clear space beyond Side door runs out."),
    (Door { ..door, is_open: false }, "Side door is in the outfeed path, and is shut."),
    (
      Door { ..door, allows_boards: false },
      "Side door is in the outfeed path, and boards may not use it.",
    ),
    (Door { ..door, offset: 76 * inch, is_open: false }, "The right wall is in the outfeed path."),
  ] {
    var shop = shop_with([near_door])
    shop.put_door(variant)
    expect describe_stop(Run(shop, near_door, plank), :imperial) == sentence
  }
}

test "something with nowhere to park is named" {
  van = Item {
    ..thing(2, "Van", 200, 0, 70, has_wheels: true),
    length: 13 * foot,
    width: 11 * foot,
  }

  expect describe_parking(Parking(shop_with([saw, van]), saw, plank), :imperial)
    == "With Van rolled aside, the 8 ft board goes through. No place was found in the garage for Van."
}

// Turned lengthways, a bench fits along the top wall. The stool needs no turning, and the crate
// fits nowhere.
test "each thing that's turned is named once, and nothing else is" {
  near_wall = Item { ..saw, x: 105 * inch, y: 50 * inch }
  bench = Item { ..usual(2, :workbench, 170, 10), heading: :down, has_wheels: true }
  shop = garage_with(240, 96, [near_wall, bench])
  expect describe_parking(Parking(shop, near_wall, plank), :imperial)
    == "With Workbench rolled aside, the 8 ft board goes through. Turn Workbench to fit."

  crowded = garage_with(240, 96, [
    near_wall,
    thing(3, "Stool", 140, 62, 40, has_wheels: true),
    Item { ..thing(4, "Crate", 20, 20, 40, has_wheels: true), length: 66 * inch, width: 66 * inch },
    bench,
    Item { ..bench, id: 5, name: "Table", x: 200 * inch },
  ])
  expect describe_parking(Parking(crowded, near_wall, plank), :imperial)
    == "With Crate, Stool, Workbench and Table rolled aside, the 8 ft board goes through. "
      + "Turn Workbench and Table to fit. No place was found in the garage for Crate."
}

test "parking isn't said to help if something fixed still stops the board" {
  shop =
    shop_with([saw, thing(2, "Cart", 220, 70, 40, has_wheels: true), thing(3, "Post", 250, 70, 90)])
  expect describe_parking(Parking(shop, saw, plank), :imperial)
    == "The 8 ft board won’t go through. Post is in the outfeed path, and has no wheels."
}

type Gap = Int where 1 <= it <= 200

test "a difference in height is never written as nothing" (gap: Gap, units: Units) {
  for how in [Passing.over(gap), :under(gap), :hits(gap), :hangs(gap)] {
    expect not describe_passing(how, units).starts_with("0 ")
  }
}
