import ./garage { Door }
import ./helpers { plank, saw, shop_with, thing }
import ./length { foot, inch }
import ./shop { Shop }

fn verdict_among(items: [Item]) -> Text {
  describe_verdict(Run(shop_with([saw] + items), saw, plank), :imperial)
}

test "the things to roll aside are listed nearest first" {
  expect verdict_among([]) == "The 8 ft board goes through."
  expect verdict_among([
    thing(2, "Chest", 260, 70, 40, has_wheels: true),
    thing(3, "Cart", 145, 55, 20, has_wheels: true),
    thing(4, "Vacuum", 110, 70, 40, has_wheels: true),
  ]) == "The 8 ft board goes through once you roll aside Cart, Vacuum and Chest."
}

test "what's fixed is named, with where it is" {
  for (x, y, place) in [
    (100, 70, "the infeed path"),
    (230, 70, "the outfeed path"),
    (145, 55, "the operator’s standing room"),
  ] {
    expect verdict_among([thing(2, "Post", x, y, 90)])
      == "The 8 ft board won’t go through. Post is in {place}, and has no wheels."
  }
}

test "a door says why it doesn't help" {
  near_door = Item { ..saw, x: 305 * inch }
  door = Door { ..Door(2, :side_door, :right), offset: 60 * inch }
  for (variant, sentence) in [
    (door, "The clear space beyond Side door runs out."),
    (Door { ..door, is_open: false }, "Side door is in the outfeed path, and is shut."),
    (
      Door { ..door, allows_boards: false },
      "Side door is in the outfeed path, and boards may not use it.",
    ),
    (Door { ..door, offset: 76 * inch, is_open: false }, "The right wall is in the outfeed path."),
  ] {
    var shop = shop_with([near_door])
    shop.put_door(variant)
    expect describe_stop(Run(shop, near_door, plank), :imperial) == sentence
  }
}

test "something with nowhere to park is named" {
  van = Item {
    ..thing(2, "Van", 200, 0, 70, has_wheels: true),
    length: 13 * foot,
    width: 11 * foot,
  }

  expect describe_parking(Parking(shop_with([saw, van]), saw, plank), :imperial)
    == "With Van rolled aside, the 8 ft board goes through. No place was found in the garage for Van."
}

// Turned lengthways, the bench would fit along the top wall.
test "something that might fit another way isn't said to have to go outside" {
  near_wall = Item { ..saw, x: 105 * inch, y: 50 * inch }
  bench = Item {
    ..Item(2, :workbench),
    heading: :down,
    x: 170 * inch,
    y: 10 * inch,
    has_wheels: true,
  }

  var shop = Shop(20 * foot, 8 * foot)
  for item in [near_wall, bench] { shop.put(item) }

  expect describe_parking(Parking(shop, near_wall, plank), :imperial)
    == "With Workbench rolled aside, the 8 ft board goes through. "
      + "No place was found in the garage for Workbench."
}

test "parking isn't said to help if something fixed still stops the board" {
  shop =
    shop_with([saw, thing(2, "Cart", 220, 70, 40, has_wheels: true), thing(3, "Post", 250, 70, 90)])
  expect describe_parking(Parking(shop, saw, plank), :imperial)
    == "The 8 ft board won’t go through. Post is in the outfeed path, and has no wheels."
}

type Gap = Int where 1 <= it <= 200

test "a difference in height is never written as nothing" (gap: Gap, units: Units) {
  for how in [Passing.over(gap), :under(gap), :hits(gap), :hangs(gap)] {
    expect not describe_passing(how, units).starts_with("0 ")
  }
}
