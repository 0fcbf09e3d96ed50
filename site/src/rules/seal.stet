// Finds out whether blocked cells leave the water any way through. The flow can't tell, since a way
// that's long and narrow enough rounds to no flow at all.
import ./flow
import ./grid { CellId, Side, cell_count }
import ./pores { Cell }

// Spreads from the bottom row across the sides of open cells, to see whether it meets the surface.
pub fn is_found_in(cells: [Cell]) -> Bool {
  require cells.size == cell_count
  claim result == flow.is_sealed(cells)

  var drained = Set<CellId>(), done = 0
  for cell in cell_count - grid.columns..cell_count { drained.add(cell) }
  while done < drained.size {
    cell: CellId = drained.key_at(done)
    if grid.row_of(cell) == 0 { return false }
    for side in Side.all {
      next = grid.neighbor(cell, side) else continue
      if not cells[cell].is_blocked() and not cells[next].is_blocked() { drained.add(next) }
    }

    done += 1
  }

  true
}
