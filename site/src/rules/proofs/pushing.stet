// What's behind the claims of `pushed_aside`.
part of pushing

// Whether trying one place makes it needless to try another, as far as the claims go.
spec fn stands_in_for(tried: Point, place: Point, from: Point, last: Point, feed: Heading) -> Bool {
  berth = berth_at(place, from, last, feed)
  Int(berth_at(tried, from, last, feed)) <= Int(berth)
    and if berth == :straight_across { tried.x == place.x and tried.y == place.y }
}

proof fn earlier_is_as_well_parked(
  found: Item,
  spot: Item,
  item: Item,
  garage: Garage,
  last: Point,
  feed: Heading,
) {
  spec berth = berth_at(spot.place(), item.place(), last, feed)

  require is_slid_from(found, item)
  require is_slid_from(spot, item)
  require last.x == garage.width - item.size_x() and last.y == garage.depth - item.size_y()
  require Int(berth_at(found.place(), item.place(), last, feed)) <= Int(berth)
  require if berth == :straight_across {
    nearness(item, found.place()) <= nearness(item, spot.place())
  }

  claim is_as_well_parked(found, spot, item, garage, feed)

  proof squares_keep_order(found.x - item.x, spot.x - item.x)
  proof squares_keep_order(found.y - item.y, spot.y - item.y)
}

proof fn squares_keep_order(a: Int, b: Int) {
  claim (a * a < b * b) == (a.abs() < b.abs()) and (a * a == b * b) == (a.abs() == b.abs())
}
