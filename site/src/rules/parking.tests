import ./helpers { plank, saw, shop_with, thing }
import ./length { foot }

fn after_parking(shop: Shop) -> Shop {
  var parked = copy shop
  for move in park(shop, Run(shop, saw, plank)) { move.make(edit parked, 100) }

  parked
}

test "a blocker is rolled just clear of the lane" {
  chest = thing(2, "Chest", 230, 74, 40, has_wheels: true)
  expect after_parking(shop_with([saw, chest])).item(2) == Item { ..chest, y: 83 * inch }
}

test "something that fits nowhere else leaves the garage" {
  van = Item {
    ..thing(2, "Van", 200, 0, 70, has_wheels: true),
    length: 13 * foot,
    width: 11 * foot,
  }

  expect after_parking(shop_with([saw, van])).items == [saw]
}

type Across = Int where 10 <= it <= 18
type Down = Int where 4 <= it <= 7

test "parking lets the board through, and moves only its blockers" (spots: List<(Across, Down)>) {
  shop = shop_with(
    [saw] + List.filled_by(spots.size, i => {
      thing(i + 2, "Cart", spots[i].0 * 12, spots[i].1 * 12, 30 + i % 2 * 10, has_wheels: true)
    })
  )
  parked = after_parking(shop)
  expect Run(parked, saw, plank).verdict() == :fits

  blockers = Run(shop, saw, plank).to_move(plank.length)
  for item in shop.items {
    now = parked.item(item.id) else panic("there was room for it")
    expect if blockers.has(item) { parked.collisions(now).is_empty() } else { now == item }
  }
}
