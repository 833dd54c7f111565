// The kinds of thing that a workshop holds, and how each kind of machine is built.

pub table Kind   | label: Str       | build: Build? {
  table_saw      | "Table saw"      | Build { lane: 45, head_along: (0, 100), head_across: (80, 88), stance: :infeed }
  planer         | "Planer"         | Build { lane: 50, head_along: (30, 70), head_across: (0, 100), stance: :beside }
  jointer        | "Jointer"        | Build { lane: 40, head_along: (20, 80), head_across: (70, 85), stance: :beside }
  bandsaw        | "Bandsaw"        | Build { lane: 65, head_along: (35, 65), head_across: (0, 72), stance: :infeed }
  miter_saw      | "Miter saw"      | Build { lane: 35, head_along: (35, 65), head_across: (25, 100), stance: :beside }
  router_table   | "Router table"   | Build { lane: 45, head_along: (0, 100), head_across: (68, 82), stance: :beside }
  drum_sander    | "Drum sander"    | Build { lane: 45, head_along: (30, 70), head_across: (0, 100), stance: :beside }
  workbench      | "Workbench"      | none
  outfeed_table  | "Outfeed table"  | none
  cart           | "Cart"           | none
  tool_chest     | "Tool chest"     | none
  drill_press    | "Drill press"    | none
  dust_collector | "Dust collector" | none
  shelves        | "Shelves"        | none
  lumber_rack    | "Lumber rack"    | none
  water_heater   | "Water heater"   | none
  post           | "Post"           | none
  car            | "Car"            | none
}

pub type Percent = Int where 0 <= it <= 100

// Where the operator stands: at the infeed end and to one side of the board, clear of a kickback,
// or else beside the machine and in line with its cutter.
pub type Stance = infeed | beside

// Where the parts of a machine are on its table. "Along" is measured from the infeed end, and
// "across" from the operator's side. `lane` is where the middle of a board crosses, and the head is
// whatever stands above the table, such as a fence, a motor or a bandsaw's frame.
pub data Build {
  lane: Percent,
  head_along: (Percent, Percent),
  head_across: (Percent, Percent),
  stance: Stance,
}

pub fn Kind.is_machine(self) -> Bool { @build is not none }
