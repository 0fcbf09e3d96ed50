// Eddies in the open water. Each billow is a pair of whirlpools that turn in opposite directions
// and carry each other along, which rolls a plume's head into a mushroom.
import ./grid { CellId }
import ./pores { Cell }

// Places are in cells, and `speed` is in cells per second, downward.
pub data Billow { x: F64, y: F64, speed: F64, age: F64 = 0.0 }

const billow_seconds = 4.0
const corners_across = grid.columns + 1

// `stream` has a value for each corner of a cell, and the water that crosses a side is the
// difference between its two ends. So however the eddies turn, they never make or lose any.
pub type Swirl { billows: List<Billow> = [], stream: List<F64> }

pub fn Swirl.new() -> Swirl {
  Swirl { stream: List.filled(corners_across * (grid.rows + 1), 0.0) }
}

pub fn Swirl.add(edit self, billow: Billow) { @billows.push(billow) }

// `current` is the water's own speed down the tube.
pub fn Swirl.advance(edit self, cells: [Cell], current: F64, seconds: F64) {
  for edit billow in @billows {
    billow.y += (current + billow.speed * 0.25) * seconds
    billow.age += seconds
  }

  @billows.retain(billow => billow.age < billow_seconds)
  for row in 1..grid.rows {
    for column in 1..grid.columns {
      @stream[row * corners_across + column] = if is_in_open_water(cells, column, row) {
        @billows.sum(billow => billow.stream_at(F64(column), F64(row)))
      } else {
        0.0
      }
    }
  }
}

fn is_in_open_water(cells: [Cell], column: Int, row: Int) -> Bool {
  (below, above) = (grid.cell_at(column, row), grid.cell_at(column, row - 1))
  cells[below].is_empty()
    and cells[below - 1].is_empty()
    and cells[above].is_empty()
    and cells[above - 1].is_empty()
}

fn Billow.stream_at(self, x: F64, y: F64) -> F64 {
  radius = 1.7 + @age * 0.7
  strength = min(@age * 4.0, 1.0) * (1.0 - @age / billow_seconds)
  (across, down) = (x - @x, y - @y)
  @speed * strength * across * (-(across * across + down * down) / (radius * radius)).exp()
}

// The speed to the right and downward. x and y run from 0.0 to 1.0 across the cell.
pub fn Swirl.velocity_in(self, cell: CellId, x: F64, y: F64) -> (F64, F64) {
  top = grid.row_of(cell) * corners_across + grid.column_of(cell)
  (top_left, top_right) = (@stream[top], @stream[top + 1])
  (bottom_left, bottom_right) = (@stream[top + corners_across], @stream[top + corners_across + 1])
  (
    (top_left - bottom_left) * (1.0 - x) + (top_right - bottom_right) * x,
    (top_right - top_left) * (1.0 - y) + (bottom_right - bottom_left) * y,
  )
}
