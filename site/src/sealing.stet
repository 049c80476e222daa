// Where air is sealed in. It reaches the room by the board's top or bottom, and passes between
// beans, but not through walls or jets, even where those meet only at a corner.
import ./board { Cell, Field }

pub spec fn has_way_out(cell: Int, solids: Field<Bool>) -> Bool {
  is_linked(cell, top_and_bottom(), solids)
}

fn top_and_bottom() -> List<Cell> {
  claim every cell: Cell { result.has(cell) == (cell < 60 or cell >= 53 * 60) }

  var cells = List<Cell>()
  for column in 0..board.columns {
    cells.push(board.cell_at(column, 0))
    cells.push(board.cell_at(column, board.rows - 1))
  }

  cells
}

spec data Steps { count: Int }

spec fn is_linked(cell: Int, ends: [Cell], blocked: Field<Bool>) -> Bool {
  any steps: Steps { is_within(cell, steps.count, ends, blocked) }
}

// Whether a path of this many steps or fewer leads to one of the ends, with no cell of it blocked.
spec fn is_within(cell: Int, steps: Int, ends: [Cell], blocked: Field<Bool>) -> Bool {
  decreases steps

  if steps < 0 or not (0 <= cell < board.cell_count) or blocked[cell] { return false }
  if ends.has(cell) { return true }
  steps > 0 and any next: Cell {
    share_a_side(cell, next) and is_within(next, steps - 1, ends, blocked)
  }
}

spec fn share_a_side(one: Int, other: Int) -> Bool {
  (one - other).abs() == board.columns
    or ((one - other).abs() == 1 and one / board.columns == other / board.columns)
}
