// Eddies in the open water. Each billow is a pair of whirlpools that turn in opposite directions
// and carry each other along, which rolls a plume's head into a mushroom.
import ./grid { CellId }
import ./pores { Cell }

// Places are in cells, and `speed` is in cells per second, downward.
pub data Billow { x: F64, y: F64, speed: F64, age: F64 = 0.0 }

const billow_seconds = 4.0
const corners_across = grid.columns + 1

// `stream` has a value for each corner of a cell, and the water that crosses a side is the
// difference between its two ends. So however the eddies turn, they never make or lose any.
pub type Swirl { billows: List<Billow> = [], stream: List<F64> }
  claim @stream.size == corners_across * (grid.rows + 1)
  // No eddy crosses the glass, or either end of the tube.
  claim every corner, value in @stream {
    if is_on_rim(corner % corners_across, corner / corners_across) { value == 0.0 }
  }

spec fn is_on_rim(column: Int, row: Int) -> Bool {
  column == 0 or column == grid.columns or row == 0 or row == grid.rows
}

// Whether no eddy crosses any side of the cell.
pub spec fn Swirl.is_still_in(self, cell: CellId) -> Bool {
  spec top = grid.row_of(cell) * corners_across + grid.column_of(cell)
  @stream[top] == 0.0
    and @stream[top + 1] == 0.0
    and @stream[top + corners_across] == 0.0
    and @stream[top + corners_across + 1] == 0.0
}

pub spec fn Swirl.keeps_to_open_water(self, cells: [Cell]) -> Bool {
  cells.size == grid.cell_count
    and every cell in 0..grid.cell_count { cells[cell].is_empty() or @is_still_in(cell) }
}

pub fn Swirl.new() -> Swirl {
  claim every cell in 0..grid.cell_count { result.is_still_in(cell) }

  Swirl { stream: List.filled(corners_across * (grid.rows + 1), 0.0) }
}

pub fn Swirl.add(edit self, billow: Billow) { @billows.push(billow) }

// `current` is the water's own speed down the tube.
pub fn Swirl.advance(edit self, cells: [Cell], current: F64, seconds: F64) {
  require cells.size == grid.cell_count
  claim @keeps_to_open_water(cells)

  for edit billow in @billows {
    billow.y += (current + billow.speed * 0.25) * seconds
    billow.age += seconds
  }

  @billows.retain(billow => billow.age < billow_seconds)
  @fit(cells)
}

// Works out the eddies again, in the water that's now open.
pub fn Swirl.fit(edit self, cells: [Cell]) {
  require cells.size == grid.cell_count
  claim @keeps_to_open_water(cells)

  for row in 1..grid.rows {
    invariant @is_fitted_up_to(row * corners_across, cells)

    for column in 1..grid.columns {
      @stream[row * corners_across + column] = if is_in_open_water(cells, column, row) {
        @billows.sum(billow => billow.stream_at(F64(column), F64(row)))
      } else {
        0.0
      }
    }
  }
}

spec fn Swirl.is_fitted_up_to(self, end: Int, cells: [Cell]) -> Bool {
  @stream.size == corners_across * (grid.rows + 1) and every corner, value in @stream {
    spec column = corner % corners_across
    spec row = corner / corners_across
    if is_on_rim(column, row) or (corner < end and not is_in_open_water(cells, column, row)) {
      value == 0.0
    }
  }
}

fn is_in_open_water(cells: [Cell], column: Int, row: Int) -> Bool {
  (below, above) = (grid.cell_at(column, row), grid.cell_at(column, row - 1))
  cells[below].is_empty()
    and cells[below - 1].is_empty()
    and cells[above].is_empty()
    and cells[above - 1].is_empty()
}

fn Billow.stream_at(self, x: F64, y: F64) -> F64 {
  radius = 1.7 + @age * 0.7
  strength = min(@age * 4.0, 1.0) * (1.0 - @age / billow_seconds)
  (across, down) = (x - @x, y - @y)
  @speed * strength * across * (-(across * across + down * down) / (radius * radius)).exp()
}

// The speed to the right and downward. x and y run from 0.0 to 1.0 across the cell.
pub fn Swirl.velocity_in(self, cell: CellId, x: F64, y: F64) -> (F64, F64) {
  claim if @is_still_in(cell) and 0.0 <= x <= 1.0 and 0.0 <= y <= 1.0 { result == (0.0, 0.0) }

  top = grid.row_of(cell) * corners_across + grid.column_of(cell)
  (top_left, top_right) = (@stream[top], @stream[top + 1])
  (bottom_left, bottom_right) = (@stream[top + corners_across], @stream[top + corners_across + 1])
  (
    (top_left - bottom_left) * (1.0 - x) + (top_right - bottom_right) * x,
    (top_right - top_left) * (1.0 - y) + (bottom_right - bottom_left) * y,
  )
}
