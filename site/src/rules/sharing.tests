import ./helpers { long_garage, saw, six_inch_board, thing }
import ./item { Heading }
import ./length { foot, inch }

const square_inch = inch * inch

// It's in line with the saw, from x = 60 to 90.
const planer = Item { ..Item(2, :planer), x: 60 * inch, y: 67 * inch, has_wheels: true }

fn sharing_among(items: [Item]) -> Sharing {
  shop = long_garage(items)
  Sharing(shop.machines().map(machine => Run(shop, machine, six_inch_board)))
}

test "a machine by itself needs its lane and its standing room, and shares nothing" {
  sharing = sharing_among([saw])
  expect sharing.shares.is_empty()
  expect sharing.apart == ((192 - 30) * 6 + 24 * 24) * square_inch
  expect sharing.together == sharing.apart
}

test "two machines in a line share the space between them" {
  // The wall limits the planer to 75 inches, so its lane ends at x = 150.
  sharing = sharing_among([saw, planer])
  expect sharing.shares.map(share => (share.first.id, share.second.id, share.area()))
    == [(1, 2, (150 - 90) * 6 * square_inch)]
  expect sharing.apart - sharing.together == 360 * square_inch
}

test "space isn't empty where something reaches into a lane, but it is over or under the rest" {
  stool = thing(3, "Stool", 100, 70, 34, has_wheels: true)
  for (item, inches) in [
    (stool, 60),
    (Item { ..stool, off_floor: 60 * inch }, 60),
    (Item { ..stool, height: 35 * inch }, 48),
  ] {
    expect sharing_among([saw, planer, item]).shares[0].area() == inches * 6 * square_inch
  }
}

test "a machine that can't be used needs no space" {
  step = thing(3, "Step", 65, 50, 6)
  expect sharing_among([saw, planer, step]).shares.is_empty()
}

test "space that three machines share is kept clear once" {
  // Its lane crosses the other two between x = 122 and 128.
  crossing = Item { ..Item(3, :planer), x: 114 * inch, y: 88 * inch, heading: :down }
  sharing = sharing_among([saw, planer, crossing])
  expect sharing.shares.map(share => share.area() / square_inch) == [360, 36, 36]
  expect sharing.apart - sharing.together == (360 + 36) * square_inch
}

test "a fence takes up shared space, though the table under it doesn't" {
  jointer = Item {
    ..Item(3, :jointer),
    x: 100 * inch,
    y: 62 * inch,
    length: 50 * inch,
    has_wheels: true,
  }

  share = sharing_among([saw, planer, jointer]).shares
    .first_where(it => it.first.id == 1 and it.second.id == 2)
  expect share?.area() == (360 - 30 * 3) * square_inch
}

type Across = Int where 7 <= it <= 13
type Down = Int where 3 <= it <= 7

// A planer, or else a cart that's tall enough to reach into a planer's lane. Both are placed in
// feet.
data Piece { x: Across, y: Down, heading: Heading, stands_left: Bool, is_planer: Bool }

type Pieces = List<Piece> where 2 <= it.size <= 5

// The inch squares of floor under the part of a space that nothing reaches into.
fn empty_squares(run: Run, space: Block) -> List<(Int, Int)> {
  in_the_way =
    run.others.flat_map(item => [item.body(), item.head()]).filter(part => part.overlaps(space))
  taken = in_the_way + [run.machine.body()]
  var squares = List<(Int, Int)>()
  for x in space.x.low / inch..space.x.high / inch {
    for y in space.y.low / inch..space.y.high / inch {
      if not taken.any(part => part.x.has(x * inch) and part.y.has(y * inch)) {
        squares.push((x, y))
      }
    }
  }

  squares
}

test "the areas match a count of the floor's square inches" (pieces: Pieces) {
  shop = long_garage(
    [saw] + List.filled_by(pieces.size, i => {
      it = pieces[i]
      base = if it.is_planer { planer } else { thing(0, "Cart", 0, 0, 40, has_wheels: true) }
      Item {
        ..base,
        id: i + 2,
        x: it.x * foot,
        y: it.y * foot,
        heading: it.heading,
        stands_left: it.stands_left,
      }
    })
  )
  runs = shop.machines().map(machine => Run(shop, machine, six_inch_board))
  floors = runs.map(run => {
    length = usable_length(run)
    if length == 0 { return Set<(Int, Int)>() }
    Set.of(empty_squares(run, run.lane.path(length)) + empty_squares(run, run.lane.standing_room))
  })

  var expected = List<(Int, Int, Int)>(), all = Set<(Int, Int)>()
  for later, floor in floors {
    for earlier in 0..later {
      var common = 0
      for square in floor {
        if floors[earlier].has(square) { common += square_inch }
      }

      if common > 0 {
        expected.push((runs[earlier].machine.id, runs[later].machine.id, common))
      }
    }

    for square in floor { _ = all.add(square) }
  }

  sharing = Sharing(runs)
  expect sharing.shares.map(share => (share.first.id, share.second.id, share.area()))
    == expected.sorted_by(share => -share.2)
  expect sharing.apart == floors.sum(floor => floor.size) * square_inch
  expect sharing.together == all.size * square_inch
}
