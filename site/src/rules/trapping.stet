// The two ways in which a bed catches a speck. One that's too wide for the pores ahead is strained
// out, and one that fits may still stick to a grain on its way past.
import ./bed { Bed }
import ./dice { Dice }
import ./drift { ticks_per_second }
import ./flow { Flow }
import ./grid { CellId, Side }
import ./pores { Cell }
import ./specks { Grade, Speck, units_per_cell }

// Traps the specks that have been caught in the last few ticks.
pub fn trap_specks(edit bed: Bed, flow: Flow, seconds: F64, edit dice: Dice) {
  claim bed.has_specks_as_in(old bed) and bed.has_layers_as_in(old bed)
  claim bed.has_kept_dirt_of(old bed)

  for index in reverse 0..bed.suspended.size {
    speck = bed.suspended[index]
    cell = speck.cell()
    if not can_hold_dirt(bed, cell) { continue }
    cells_traveled = flow.speed_in(cell) * seconds
    sticks = dice.chance(stickiness(bed.cells[cell], speck.grade) * cells_traveled)
    if sticks or is_strained(bed, flow, speck) { bed.trap(index) }
  }
}

// Frees any crust that has lost what it rested on.
pub fn crumble_loose_crust(edit bed: Bed) {
  claim bed.has_specks_as_in(old bed) and bed.has_layers_as_in(old bed)
  claim bed.has_kept_dirt_of(old bed)

  var loose = Set<CellId>()
  for cell in 0..grid.cell_count {
    if bed.cells[cell].load > 0 and not can_hold_dirt(bed, cell) { loose.add(cell) }
  }

  if loose.size > 0 { free_specks_in(edit bed, loose) }
}

pub fn free_specks_in(edit bed: Bed, chosen: Set<CellId>) {
  claim bed.has_specks_as_in(old bed) and bed.has_layers_as_in(old bed)
  claim every cell in 0..grid.cell_count {
    bed.cells[cell].load == if chosen.has(cell) { 0 } else { (old bed).cells[cell].load }
  }

  for index in reverse 0..bed.trapped.size {
    invariant every later in index..bed.trapped.size { not chosen.has(bed.trapped[later].cell()) }
    invariant every cell in 0..grid.cell_count {
      chosen.has(cell) or bed.cells[cell].load == (old bed).cells[cell].load
    }

    if chosen.has(bed.trapped[index].cell()) { bed.lift(index) }
  }
}

// Open water can only hold a crust that rests on something, and none forms at the surface.
fn can_hold_dirt(bed: Bed, cell: CellId) -> Bool {
  if grid.row_of(cell) == 0 { return false }
  if bed.cells[cell].material != :water { return true }
  grid.neighbor(cell, :down) is some(below) and not bed.cells[below].is_empty()
}

// The chance of sticking in the length of one cell, which grows as the fit gets tighter.
fn stickiness(cell: Cell, grade: Grade) -> F64 {
  fit = F64(grade.diameter) / F64(max(cell.pore(), grade.diameter))
  cell.material.grip * fit * fit
}

fn is_strained(bed: Bed, flow: Flow, speck: Speck) -> Bool {
  cell = speck.cell()
  if not bed.cells[cell].admits(speck.grade) { return true }

  Side.all.any(side => {
    next_stride = flow.out_of(cell, side) / ticks_per_second
    reach = next_stride + (if side == :down { heap_height(bed.cells[cell]) } else { 0 })
    speck.gap_to(side) < reach and not bed.lets_through(speck, side)
  })
}

// Strained specks land on those that came before them, so a crust grows upward.
fn heap_height(cell: Cell) -> Int { (10 + cell.load) * units_per_cell / pores.capacity }
