// Which cells a stroke of paint covers.
import ./grid { CellId }

pub table Shape | label: Str {
  layer         | "Layer"
  blob          | "Blob"
  dot           | "Dot"
}

// A cell's place, which may be outside the tube.
pub data Place { column: Int, row: Int }

// A quick hand skips cells, so this fills in the line between its two ends.
pub fn Shape.stroke(self, from: Place, to: Place) -> List<CellId> {
  steps = max(max((to.column - from.column).abs(), (to.row - from.row).abs()), 1)
  places = List.filled_by(steps + 1, step => Place {
    column: from.column + (to.column - from.column) * step / steps,
    row: from.row + (to.row - from.row) * step / steps,
  })

  in_tube = places.filter(place => 0 <= place.column < grid.columns and 0 <= place.row < grid.rows)
  var cells = List<CellId>()
  for cell in 0..grid.cell_count {
    if in_tube.any(place => @covers(cell, place)) { cells.push(cell) }
  }

  cells
}

fn Shape.covers(self, cell: CellId, center: Place) -> Bool {
  (across, down) = (grid.column_of(cell) - center.column, grid.row_of(cell) - center.row)
  match self {
    :layer => down == 0
    :blob => across * across + down * down <= 5
    :dot => across == 0 and down == 0
  }
}
