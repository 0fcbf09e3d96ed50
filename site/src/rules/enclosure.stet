// How to say, of many moves at once, that no speck passes a pore smaller than itself. Specks have
// no names to follow, so the claims count them on one side of the pores that are too narrow.
import ./bed { Bed }
import ./grid { Region, Side }
import ./pores { Cell }
import ./specks { Grade, Speck }

// Some cells, and perhaps the beakers, in which the specks of one size are counted.
pub data Enclosure { region: Region, has_beakers: Bool, grade: Grade }

// Whether every way in or out is through a pore that's too narrow. The surface is one of the ways.
pub spec fn Enclosure.is_closed(self, cells: [Cell]) -> Bool {
  cells.size == grid.cell_count and every cell in 0..grid.cell_count {
    every side: Side {
      spec is_inside = @region.has(cell)
      spec is_narrow = cells[cell].pore() < @grade.diameter
      match grid.neighbor(cell, side) {
        some(next) =>
          is_inside == @region.has(next) or is_narrow or cells[next].pore() < @grade.diameter
        none if side == :up => not is_inside or is_narrow
        none if side == :down => is_inside == @has_beakers or is_narrow
        none => true
      }
    }
  }
}

pub spec fn Enclosure.holds(self, speck: Speck) -> Bool {
  speck.grade == @grade and @region.has(speck.cell())
}

pub spec fn Enclosure.count_in(self, bed: Bed) -> Int {
  bed.suspended.count(speck => @holds(speck))
    + bed.trapped.count(speck => @holds(speck))
    + (if @has_beakers { bed.through.get(@grade) } else { 0 })
}

// Whether each enclosure that these pores close has as many specks as it had before.
pub spec fn are_kept(pores: [Cell], before: Bed, after: Bed) -> Bool {
  every enclosure: Enclosure {
    if enclosure.is_closed(pores) { enclosure.count_in(after) == enclosure.count_in(before) }
  }
}

// So a layer that's too fine, from wall to wall, keeps a size of speck from all that's beneath it.
pub proof fn a_fine_layer_encloses(cells: [Cell], row: grid.Row, grade: Grade) {
  require cells.size == grid.cell_count
  require every cell in 0..grid.cell_count {
    if grid.row_of(cell) == row { cells[cell].pore() < grade.diameter }
  }

  claim any enclosure: Enclosure {
    enclosure.is_closed(cells)
      and enclosure.has_beakers
      and enclosure.grade == grade
      and every cell in 0..grid.cell_count {
        enclosure.region.has(cell) == (grid.row_of(cell) >= row)
      }
  }

  spec first = row * grid.columns
  spec region = range_list(first, grid.cell_count)
  prove every cell in first..grid.cell_count { region[cell - first] == cell and region.has(cell) }
  prove Enclosure { region, has_beakers: true, grade }.is_closed(cells)
}
