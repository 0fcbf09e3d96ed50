// The specks that make water muddy.
import ./grid { CellId, Side }

// A diameter is in micrometers. `bulk` is how much of a cell's room a trapped speck takes up.
pub table Grade | label: Str | diameter: Int | bulk: Size {
  coarse        | "Coarse"   | 300           | 8
  medium        | "Medium"   | 120           | 3
  fine          | "Fine"     | 40            | 1
}

// Places are whole numbers, so that there's never any doubt about which cell a speck is in.
pub const units_per_cell = 1024

pub type X = Int where 0 <= it < grid.columns * units_per_cell
pub type Y = Int where 0 <= it < grid.rows * units_per_cell

// `shape` only varies how the speck is drawn.
pub data Speck { grade: Grade, x: X, y: Y, shape: u8 = 0 }

pub fn Speck.cell(self) -> CellId {
  claim 0 <= @x - grid.column_of(result) * units_per_cell < units_per_cell
  claim 0 <= @y - grid.row_of(result) * units_per_cell < units_per_cell

  grid.cell_at(@x / units_per_cell, @y / units_per_cell)
}

// How far the speck can go toward this side and still be in its cell.
pub fn Speck.gap_to(self, side: Side) -> Int {
  match side {
    :up => @y % units_per_cell
    :down => units_per_cell - 1 - @y % units_per_cell
    :left => @x % units_per_cell
    :right => units_per_cell - 1 - @x % units_per_cell
  }
}

// A count of specks by size.
pub data Tally { coarse: Int = 0, medium: Int = 0, fine: Int = 0 }

pub fn Tally.of(specks: [Speck]) -> Tally {
  claim every grade: Grade {
    result.get(grade) == specks.count(speck => speck.grade == grade)
  }

  Tally {
    coarse: specks.count(speck => speck.grade == :coarse),
    medium: specks.count(speck => speck.grade == :medium),
    fine: specks.count(speck => speck.grade == :fine),
  }
}

pub fn Tally.get(self, grade: Grade) -> Int {
  match grade {
    :coarse => @coarse
    :medium => @medium
    :fine => @fine
  }
}

pub fn Tally.add(edit self, grade: Grade, count: Int = 1) {
  match grade {
    :coarse => @coarse += count
    :medium => @medium += count
    :fine => @fine += count
  }
}

pub fn Tally.total(self) -> Int { @coarse + @medium + @fine }

pub fn Tally.plus(self, other: Tally) -> Tally {
  Tally { coarse: @coarse + other.coarse, medium: @medium + other.medium, fine: @fine + other.fine }
}

pub fn Tally.minus(self, other: Tally) -> Tally {
  Tally { coarse: @coarse - other.coarse, medium: @medium - other.medium, fine: @fine - other.fine }
}
