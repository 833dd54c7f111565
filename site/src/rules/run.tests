import ./garage { Door }
import ./helpers { long_garage, names, saw, six_inch_board, thing }
import ./length { foot, inch }
import ./rungs { ladder }

fn run_among(items: [Item]) -> Run { Run(long_garage([saw] + items), saw, six_inch_board) }

test "in an empty garage, the nearer wall sets the limit" {
  off_center = Item { ..saw, x: 205 * inch }
  run = Run(long_garage([off_center]), off_center, six_inch_board)
  expect run.longest() == 140 * inch and run.longest_after_rolling() == 140 * inch
  expect run.stop() is some(:barrier(Barrier { wall: :right, door: none, .. }))
  expect run.verdict() == :fits
}

test "a board passes over a low bench, and stops at a taller one" {
  run = run_among([thing(2, "Low", 200, 70, 34), thing(3, "Tall", 250, 70, 35)])
  expect run.longest() == 70 * inch
  expect run.stop() is some(:fixed(Item { id: 3, .. }))
  expect run.verdict() == :stopped
}

test "a board that passes over another machine's table can still hit its fence" {
  jointer = Item { ..Item(2, :jointer), x: 220 * inch, length: 50 * inch }
  expect run_among([Item { ..jointer, y: 72 * inch }]).longest() == 180 * inch
  expect run_among([Item { ..jointer, y: 62 * inch }]).longest() == 50 * inch
}

test "a thing that's in both the lane and the standing room is named once" {
  run = run_among([thing(2, "Cart", 145, 68, 40, has_wheels: true)])
  expect run.longest() == 0
  expect names(run.to_move(8 * foot)) == ["Cart"]
}

test "something fixed in the standing room stops every board, and isn't listed to move" {
  run = run_among([thing(2, "Step", 145, 55, 6), thing(3, "Cart", 220, 70, 40, has_wheels: true)])
  expect run.longest_after_rolling() == 0
  expect run.verdict() == :stopped and ladder(run, :imperial).is_empty()
}

test "a wall in the standing room stops every board" {
  against_wall = Item { ..saw, y: 8 * inch }
  expect Run(long_garage([against_wall]), against_wall, six_inch_board).longest_after_rolling() == 0
}

test "a board that's wider than the machine takes doesn't go through" {
  run = Run(long_garage([saw]), saw, Board { ..six_inch_board, width: 48 * inch + 1 })
  expect run.longest() == 0 and run.stop() == :too_wide
  expect Run(long_garage([saw]), saw, Board { ..six_inch_board, width: 48 * inch }).verdict()
    == :fits
}

test "a door helps only if it's open, allowed and wide enough" {
  near_door = Item { ..saw, x: 305 * inch }
  door = Door { ..Door(2, :side_door, :right), offset: 60 * inch }
  for (variant, inches) in [
    (door, 112),
    (Door { ..door, is_open: false }, 40),
    (Door { ..door, allows_boards: false }, 40),
    (Door { ..door, offset: 76 * inch }, 40),
    (Door { ..door, sill: 35 * inch }, 40),
  ] {
    var shop = long_garage([near_door])
    shop.put_door(variant)
    expect Run(shop, near_door, six_inch_board).longest() == inches * inch
  }
}

test "the ladder adds what has to move for each longer board, and stops at what's fixed" {
  run = run_among([
    thing(2, "Far", 280, 70, 40, has_wheels: true),
    thing(3, "Near", 230, 70, 40, has_wheels: true),
    thing(4, "As near", 118, 76, 40, has_wheels: true),
    thing(5, "Low", 210, 70, 20, has_wheels: true),
    thing(6, "Post", 300, 70, 90),
    thing(7, "Behind the post", 320, 70, 40, has_wheels: true),
  ])
  expect ladder(run, :imperial).map(rung => (rung.up_to / inch, names(rung.to_move)))
    == [(50, []), (100, ["Near", "As near"]), (120, ["Far"])]
  expect run.verdict() is :roll_aside(items) and names(items) == ["Near", "As near"]
}

type Across = Int where 0 <= it <= 28
type Down = Int where 4 <= it <= 7
type Tall = Int where 32 <= it <= 37

data Crate { x: Across, y: Down, height: Tall, has_wheels: Bool }

fn things_of(crates: [Crate]) -> List<Item> {
  List.filled_by(crates.size, i => {
    it = crates[i]
    thing(i + 2, "Thing", it.x * 12, it.y * 12, it.height, has_wheels: it.has_wheels)
  })
}

// Pushes ever longer boards through, an inch at a time, with the saw's measurements written out.
fn longest_by_sliding(items: [Item]) -> Int {
  for item in items {
    if 130 <= item.x / inch < 165 and 40 <= item.y / inch < 75 { return 0 }
  }

  for length in 1..=180 {
    for item in items.filter(it => 64 <= it.y / inch < 81 and it.height > 34 * inch) {
      if item.x / inch < 180 + length and item.x / inch + 12 > 180 - length { return length - 1 }
    }
  }

  180
}

test "the figures match a board that's pushed through by hand" (crates: List<Crate>) {
  run = run_among(things_of(crates))
  expect run.longest() == longest_by_sliding(run.others) * inch

  // Each rung is as far as a board goes once the things up to that rung have been taken away.
  var staying = copy run.others
  for rung in ladder(run, :imperial) {
    staying.retain(item => not rung.to_move.has(item))
    expect rung.up_to == longest_by_sliding(staying) * inch
  }
}
