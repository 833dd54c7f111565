// Boards that a woodworker is likely to bring home. Lumber has its real size, and not its name's.
import ./lane { Board }
import ./length { foot, inch }

const quarter = inch / 4

pub table Sample | label: Str       | board: Board {
  stud           | "2×4 stud"       | Board { length: 8 * foot, width: 14 * quarter, thickness: 6 * quarter }
  plank          | "2×8 plank"      | Board { length: 8 * foot, width: 29 * quarter, thickness: 6 * quarter }
  hardwood       | "Rough hardwood" | Board { length: 10 * foot, width: 8 * inch, thickness: 2 * inch }
  slab           | "Live-edge slab" | Board { length: 7 * foot, width: 13 * inch, thickness: 3 * inch }
  trim           | "Baseboard"      | Board { length: 16 * foot, width: 22 * quarter, thickness: 3 * quarter }
  sheet          | "Plywood sheet"  | Board { length: 8 * foot, width: 48 * inch, thickness: 3 * quarter }
}

// The sample that a board is, whatever length it has been given.
pub fn Sample.like(board: Board) -> Sample? {
  Sample.all.first_where(sample => Board { ..sample.board, length: board.length } == board)
}
