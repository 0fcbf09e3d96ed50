// Finds out whether blocked cells leave the water any way through. The flow can't tell, since a way
// that's long and narrow enough rounds to no flow at all.
import ./flow
import ./grid { CellId, Region, Side, cell_count }
import ./pores { Cell }

// Spreads from the bottom row across the sides of open cells, to see whether it meets the surface.
pub fn is_found_in(cells: [Cell]) -> Bool {
  require cells.size == cell_count
  claim result == flow.is_sealed(cells)

  var drained = Set<CellId>(), done = 0
  for cell in cell_count - grid.columns..cell_count {
    invariant every earlier in cell_count - grid.columns..cell { drained.has(earlier) }
    invariant every other in drained { other >= cell_count - grid.columns }

    drained.add(cell)
  }

  while done < drained.size {
    invariant has_bottom_row(drained.keys())
    invariant is_behind_every_seal(drained, cells)
    invariant every index in 0..done { is_done(drained.key_at(index), drained, cells) }

    cell: CellId = drained.key_at(done)
    if grid.row_of(cell) == 0 { return false }
    for count, side in Side.all {
      invariant has_bottom_row(drained.keys())
      invariant is_behind_every_seal(drained, cells)
      invariant done < drained.size and drained.key_at(done) == cell
      invariant every index in 0..done { is_done(drained.key_at(index), drained, cells) }
      invariant every earlier in Side.all[..count] { has_spread(cell, earlier, drained, cells) }

      next = grid.neighbor(cell, side) else continue
      if not cells[cell].is_blocked() and not cells[next].is_blocked() { drained.add(next) }
    }

    done += 1
  }

  prove flow.is_sealed_off(drained.keys(), cells, :up)
  true
}

spec fn has_bottom_row(region: Region) -> Bool {
  every cell in cell_count - grid.columns..cell_count { region.has(cell) }
}

spec fn is_behind_every_seal(drained: Set<CellId>, cells: [Cell]) -> Bool {
  every region: Region {
    if flow.is_sealed_off(region, cells, :up) and has_bottom_row(region) {
      every cell in drained { region.has(cell) }
    }
  }
}

spec fn has_spread(cell: CellId, side: Side, drained: Set<CellId>, cells: [Cell]) -> Bool {
  if grid.neighbor(cell, side) is some(next) {
    drained.has(next) or cells[cell].pore() == 0 or cells[next].pore() == 0
  }
}

spec fn is_done(cell: CellId, drained: Set<CellId>, cells: [Cell]) -> Bool {
  grid.row_of(cell) > 0 and every side: Side { has_spread(cell, side, drained, cells) }
}
