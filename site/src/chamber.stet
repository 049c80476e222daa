// What the player designs: the chamber's walls and its jets.
import json { Json }
import vectors { Vec2, vec2 }
import ./board { Cell, Field }

// In the board's cells, from its top left corner.
pub type Position = Vec2<F64>

// The mirror runs down the middle of column 30, so that one jet can sit on it.
pub fn reflection(at: Position) -> Position { vec2(61.0 - at.x, at.y) }

// Nothing can be built in the top rows, so the feed and the flue always have room.
pub const first_row = 6

pub const most_jets = 4
pub const jet_half_width = 2
pub const jet_height = 2
pub type JetColumn = Int where jet_half_width <= it < board.columns - jet_half_width
pub type JetRow = Int where first_row <= it <= board.rows - jet_height

// In degrees from straight up, toward the right.
pub const widest_aim = 50
pub type Aim = Int where -widest_aim <= it <= widest_aim
pub type Percent = Int where 0 <= it <= 100

// A jet is a solid block that blows from its top. `column` and `row` are the middle of its top row,
// and `strength` is how far its valve is open.
pub data Jet { column: JetColumn, row: JetRow, aim: Aim = 0, strength: Percent = 100 }
pub Jet is Json

// The jet whose mouth is as near to this position as a jet's can be.
pub fn Jet.moved_to(self, mouth: Position) -> Jet {
  Jet {
    ..self,
    column: mouth.x.floor().to_int_clamped(jet_half_width, board.columns - jet_half_width - 1),
    row: mouth.y.round().to_int_clamped(first_row, board.rows - jet_height),
  }
}

pub fn Jet.mouth(self) -> Position { vec2(F64(@column) + 0.5, F64(@row)) }

// The cells that the parts of its mouth open into.
pub fn Jet.outlets(self) -> List<Cell> {
  claim every cell: Cell {
    result.has(cell) == (@covers(cell + board.columns) and not @covers(cell))
  }

  List.filled_by(2 * jet_half_width + 1, k => board.cell_at(@column - jet_half_width + k, @row - 1))
}

pub fn Jet.opens_into(self, cell: Int) -> Bool {
  claim result == @outlets().any(outlet => outlet == cell)

  -jet_half_width <= cell - @target() <= jet_half_width
}

// The cell just above the middle of its mouth, which a knock sends beans toward.
pub fn Jet.target(self) -> Cell {
  claim result % 60 == @column and not @covers(result) and @covers(result + 60)

  board.cell_at(@column, @row - 1)
}

pub fn Jet.direction(self) -> Position {
  angle = F64(@aim).to_radians()
  vec2(angle.sin(), -angle.cos())
}

pub type Jets = List<Jet> where it.size <= most_jets

// `depths` says how far the middle of each cell is inside a wall, and is negative outside one. That
// keeps the outline of a stroke, so it can be drawn smoothly.
pub data Chamber { depths: Field<F64> = List.filled(board.cell_count, -2.0), jets: Jets = [] }
pub Chamber is Json

pub const wall_radius = 1.2

// Builds a wall along a line.
pub fn Chamber.draw(edit self, from: Position, to: Position) {
  for cell in first_row * board.columns..board.cell_count {
    @depths[cell] = max(@depths[cell], wall_radius - distance_to_line(middle_of(cell), from, to))
  }
}

pub const eraser_radius = 1.8

pub fn Chamber.erase(edit self, from: Position, to: Position) {
  for cell, edit depth in @depths {
    depth = min(depth, distance_to_line(middle_of(cell), from, to) - eraser_radius)
  }
}

// Whether the two have the same jets, and walls with the same outlines. `==` would also count the
// depths far from any wall, which even a stroke that builds nothing can change.
pub fn Chamber.is_like(self, other: Chamber) -> Bool {
  claim if result {
    every cell: Cell { @is_solid(cell) == other.is_solid(cell) }
  }

  for cell, depth in @depths {
    if depth != other.depths[cell] and (@is_by_wall(cell) or other.is_by_wall(cell)) {
      return false
    }
  }

  @jets == other.jets
}

// Whether there's a wall in this cell, or in one of the eight around it.
fn Chamber.is_by_wall(self, cell: Cell) -> Bool {
  (column, row) = (board.column_of(cell), board.row_of(cell))
  [-1, 0, 1].any(right => [-1, 0, 1].any(down => {
    board.find_cell(column + right, row + down) is some(near) and @depths[near] > 0.0
  }))
}

fn middle_of(cell: Cell) -> Position {
  vec2(F64(cell % board.columns) + 0.5, F64(cell / board.columns) + 0.5)
}

fn distance_to_line(at: Position, from: Position, to: Position) -> F64 {
  span = to - from
  along = (at - from).dot(span) / max(span.length_squared(), 1e-9)
  (at - from.mix(to, along.clamp(0.0, 1.0))).length()
}

pub spec fn Jet.covers(self, cell: Int) -> Bool {
  (cell % board.columns - @column).abs() <= jet_half_width
    and 0 <= cell / board.columns - @row < jet_height
}

pub spec fn Chamber.is_solid(self, cell: Int) -> Bool {
  @depths[cell] > 0.0 or any jet in @jets { jet.covers(cell) }
}

// The cells that neither beans nor air can enter.
pub fn Chamber.solids(self) -> Field<Bool> {
  claim every cell: Cell { result[cell] == @is_solid(cell) }

  var solids: Field<Bool> = @depths.map(depth => depth > 0.0)
  for jet in @jets {
    for row in jet.row..jet.row + jet_height {
      for column in jet.column - jet_half_width..=jet.column + jet_half_width {
        solids[board.cell_at(column, row)] = true
      }
    }
  }

  solids
}
