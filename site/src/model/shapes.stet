// The blocks that each kind of thing is drawn with in 3D. They're only for show: the check takes
// the whole of a thing's body as solid.
import ../rules/catalog { Kind, Percent }
import ../rules/geometry { Block, span }
import ../rules/item { Item, share }
import ../rules/length { inch }

// The style sheet gives each of these a color.
pub type Paint = body | head | dark | steel | wood | wall | shirt | skin

pub data Shape { block: Block, paint: Paint }

// Each side is a share of the item's length, width or height.
data Part {
  along: (Percent, Percent),
  across: (Percent, Percent),
  up: (Percent, Percent),
  paint: Paint,
}

fn slab(up: (Percent, Percent), paint: Paint, inset: Percent = 0) -> Part {
  Part { along: (inset, 100 - inset), across: (inset, 100 - inset), up, paint }
}

fn legs(up: (Percent, Percent), paint: Paint) -> List<Part> {
  [(3, 11), (89, 97)].flat_map(along => [(3, 13), (87, 97)].map(across => Part {
    along,
    across,
    up,
    paint,
  }))
}

fn shelf(from: Percent, to: Percent) -> List<Part> {
  [slab((from, from + 3), :body)] + legs((from + 3, to), :steel)
}

fn parts_of(kind: Kind) -> List<Part> {
  match kind {
    :workbench | :outfeed_table => legs((0, 92), :body) + [slab((92, 100), :body)]
    :cart => shelf(0, 94) + [slab((94, 100), :body)]
    :shelves => shelf(0, 32) + shelf(32, 64) + shelf(64, 97) + [slab((97, 100), :body)]
    :lumber_rack => [slab((0, 22), :body), slab((39, 61), :body, inset: 4), slab((78, 100), :body)]
    :dust_collector => [
      slab((0, 8), :dark),
      slab((8, 45), :steel, inset: 14),
      slab((45, 55), :head, inset: 4),
      slab((55, 100), :body, inset: 10),
    ]
    :drill_press => [
      slab((0, 5), :dark),
      slab((5, 55), :steel, inset: 42),
      slab((55, 59), :steel, inset: 15),
      slab((59, 82), :steel, inset: 42),
      slab((82, 100), :head, inset: 14),
    ]
    :car => [
      slab((0, 55), :body),
      Part { along: (12, 72), across: (6, 94), up: (55, 100), paint: :steel },
    ]
    :tool_chest | :water_heater | :post => [slab((0, 100), :body)]
    else => [slab((0, 93), :body, inset: 6), slab((93, 100), :steel)]
  }
}

pub fn shapes_of(item: Item) -> List<Shape> {
  wheel_height = if item.has_wheels { item.height / 10 } else { 0 }
  wheels = legs((0, 100), :dark).map(part => part.shape(item, item.off_floor, wheel_height))
  parts = parts_of(item.kind)
    .map(part => part.shape(item, item.off_floor + wheel_height, item.height - wheel_height))
  (wheels + parts + [Shape { block: item.head(), paint: :head }]).filter(
    shape => not shape.block.is_empty()
  )
}

fn Part.shape(self, item: Item, bottom: Int, height: Int) -> Shape {
  block = item.block(
    share(item.length, @along),
    share(item.width, @across),
    share(height, @up).shifted(bottom),
  )
  Shape { block, paint: @paint }
}

// A figure in the middle of a standing room.
pub fn operator(room: Block) -> List<Shape> {
  tiers = [
    (4, 0, 34, Paint.dark),
    (6, 34, 58, Paint.shirt),
    (4, 58, 67, Paint.skin),
    (4, 67, 69, Paint.dark),
  ]
  tiers.map(((radius, from, to, paint)) => {
    (x, y) = (span(room.x.middle(), room.x.middle()), span(room.y.middle(), room.y.middle()))
    Shape {
      block: Block {
        x: x.grown(radius * inch),
        y: y.grown(radius * inch),
        z: span(from * inch, to * inch),
      },
      paint,
    }
  })
}

test "a thing is drawn exactly as tall as it's checked" {
  for kind in Kind.all {
    item = Item(1, kind)
    expect shapes_of(item).map(shape => shape.block.z.high).max() == item.head().z.high
  }
}
