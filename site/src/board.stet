// The grid of cells that the chamber is drawn on. Row 0 is at the top, and a cell holds one bean.

pub const columns = 60
pub const rows = 54
pub const cell_count = columns * rows

pub type Column = Int where 0 <= it < columns
pub type Row = Int where 0 <= it < rows
pub type Cell = Int where 0 <= it < cell_count

// A value for each cell, in rows from the top.
pub type Field<T> = List<T> where it.size == cell_count

pub fn cell_at(column: Column, row: Row) -> Cell { row * columns + column }

// The same for a place that may be off the board.
pub fn find_cell(column: Int, row: Int) -> Cell? { cell_at(try Column.of(column), try Row.of(row)) }

pub fn column_of(cell: Cell) -> Column { cell % columns }
pub fn row_of(cell: Cell) -> Row { cell / columns }

// Whether a position is on the board or its frame.
pub fn is_near(x: F64, y: F64) -> Bool {
  -1.5 <= x <= F64(columns) + 1.5 and -1.5 <= y <= F64(rows) + 1.5
}
