import ./catalog { Kind }
import ./garage { Door, Wall }
import ./geometry { Block, span }
import ./item { Heading, Item, Name }
import ./lane { Board }
import ./length { foot, inch }
import ./samples { Sample }
import ./shop { Shop }

pub fn inches(x: (Int, Int), y: (Int, Int), z: (Int, Int)) -> Block {
  Block {
    x: span(x.0 * inch, x.1 * inch),
    y: span(y.0 * inch, y.1 * inch),
    z: span(z.0 * inch, z.1 * inch),
  }
}

// The 8 ft 2×8 that the page starts with.
pub const plank = Sample.plank.board

// Its measurements are whole inches, so that answers are easy to work out by hand.
pub const six_inch_board = Board { length: 8 * foot, width: 6 * inch, thickness: 2 * inch }

// Its blade is at x = 180 inches, and the 6 in board's lane is from y = 75 to 81, at a height
// of 34.
pub const saw = Item { ..Item(1, :table_saw), x: 165 * inch, y: 60 * inch, width: 40 * inch }

// A 12-inch square thing, placed in inches.
pub fn thing(id: Int, name: Name, x: Int, y: Int, height: Int, has_wheels: Bool = false) -> Item {
  Item {
    id,
    kind: :cart,
    name,
    x: x * inch,
    y: y * inch,
    length: foot,
    width: foot,
    height: height * inch,
    has_wheels,
  }
}

pub fn names(items: [Item]) -> List<Text> { items.map(item => item.name) }

// A garage with no doors, measured in inches.
pub fn garage_with(width: Int, depth: Int, items: [Item]) -> Shop {
  var shop = Shop(width * inch, depth * inch)
  for item in items { shop.put(item) }

  shop
}

// It's 30 feet from left to right, with the blade of `saw` in the middle.
pub fn long_garage(items: [Item]) -> Shop { garage_with(360, 144, items) }

// Something of the usual size for its kind, placed in inches.
pub fn usual(id: Int, kind: Kind, x: Int, y: Int) -> Item {
  Item { ..Item(id, kind), x: x * inch, y: y * inch }
}

// The saw feeds right. The plank's path is from x = 24 to 216 inches, and from y = 66.2 to 73.4.
pub fn saw_garage(others: [Item]) -> Shop {
  garage_with(240, 144, [usual(1, :table_saw, 105, 50)] + others)
}

// It feeds right, with its operator on the side of the top wall, so it takes no board as it is.
pub const parked_planer = Item { ..usual(1, :planer, 0, 0), has_wheels: true }

pub fn planer_garage(others: [Item]) -> Shop { garage_with(192, 96, [parked_planer] + others) }

// Something with wheels that goes from the top wall of the planer's garage to its bottom wall.
pub fn across_garage(id: Int, kind: Kind, x: Int) -> Item {
  Item { ..usual(id, kind, x, 0), heading: :down, length: 96 * inch, has_wheels: true }
}

// The door is the whole of the right wall, and has 5 ft clear beyond it.
pub fn planer_garage_with_door(is_open: Bool) -> Shop {
  var shop = planer_garage([])
  shop.put_door(Door {
    ..Door(2, :garage_door, :right),
    width: 8 * foot,
    beyond: 5 * foot,
    is_open,
  })

  shop
}

// A low, fixed platform across the middle of the planer's garage, from `top` to the bottom wall.
pub fn platform(top: Int) -> Item {
  Item {
    ..usual(2, :workbench, 70, top),
    length: 52 * inch,
    width: (96 - top) * inch,
    height: 4 * inch,
  }
}

// Their walkways leave 20 inches between them, and the planer is 22 wide.
pub fn planer_garage_with_side_doors() -> Shop {
  var shop = garage_with(192, 80, [parked_planer])
  for (id, wall) in [(2, Wall.top), (3, :bottom)] {
    shop.put_door(Door { ..Door(id, :side_door, wall), offset: 80 * inch, allows_boards: false })
  }

  shop
}

// The two distances in a sentence that says where to put a machine that's rolled out.
pub fn figures_in(sentence: Str) -> List<Text> {
  (start, some(rest)) = sentence.cut_text(" from the left wall and ") else panic("it gives a spot")
  words = start.cut_text(". Put ").1 else panic("it gives a spot")
  name_size = words.bytes.find_where(c => c.is_digit()) else panic("it gives a figure")
  [words[name_size..], rest.cut_text(" from the top wall").0]
}

pub const machine_kinds = Kind.all.filter(kind => kind.is_machine())

// The kind of machine that a generated number stands for.
pub fn machine_kind(number: u8) -> Kind { machine_kinds[Int(number) % machine_kinds.size] }

pub type Feet = Int where 0 <= it <= 12

// Something of the usual size that's left lying about.
pub data Clutter { kind: Kind, x: Feet, y: Feet, heading: Heading, has_wheels: Bool }

pub type Clutters = List<Clutter> where it.size <= 7

// Their ids begin at 2, after the machine's.
pub fn items_of(clutter: [Clutter]) -> List<Item> {
  List.filled_by(clutter.size, i => {
    it = clutter[i]
    Item {
      ..usual(i + 2, it.kind, it.x * 12, it.y * 12),
      heading: it.heading,
      has_wheels: it.has_wheels,
    }
  })
}

// The slow searches' own measure of how near a spot is. Turning a machine, or changing its
// operator's side, counts as moving it 3 feet.
pub fn moving_cost(from: Item, to: Item) -> Int {
  (was, now) = (from.body(), to.body())
  (was.x.middle() - now.x.middle()).abs()
    + (was.y.middle() - now.y.middle()).abs()
    + [from.heading != to.heading, from.stands_left != to.stands_left].count(it => it) * 3 * foot
}
