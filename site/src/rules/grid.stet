// The inside of a filter's tube is a grid of square cells, numbered in rows from the top left.

pub const columns = 24
pub const rows = 36
pub const cell_count = columns * rows

// The rows above this one are always open water, so that there's room for a crust and for plumes.
pub const first_bed_row = 12

pub type Column = Int where 0 <= it < columns
pub type Row = Int where 0 <= it < rows
pub type CellId = Int where 0 <= it < cell_count

// Any cells at all, which needn't touch. Claims use one to speak of a barrier of any shape.
pub type Region = List<Int>

pub table Side | dx: Int | dy: Int {
  up           | 0       | -1
  down         | 0       | 1
  left         | -1      | 0
  right        | 1       | 0
}

pub fn cell_at(column: Column, row: Row) -> CellId { row * columns + column }
pub fn column_of(cell: CellId) -> Column { cell % columns }
pub fn row_of(cell: CellId) -> Row { cell / columns }

// Returns none at the glass, and at the tube's two open ends.
pub fn neighbor(cell: CellId, side: Side) -> CellId? {
  spec column = column_of(cell) + side.dx
  spec row = row_of(cell) + side.dy
  claim (result is not none) == (0 <= column < columns and 0 <= row < rows)
  claim if result is some(next) { column_of(next) == column and row_of(next) == row }

  match side {
    :up if cell >= columns => cell - columns
    :down if cell < cell_count - columns => cell + columns
    :left if column_of(cell) > 0 => cell - 1
    :right if column_of(cell) < columns - 1 => cell + 1
    else => none
  }
}
