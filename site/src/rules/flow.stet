// How water finds its way through a bed. It follows Darcy's law: the flow between two cells is
// their conductance times the difference in their pressures.
import ./grid { CellId, Region, Side, cell_count }
import ./network { Network, has_no_pressure, is_nothing }
import ./pores { Cell }
import ./specks { units_per_cell }

// `top_speed` is how many cells a second the water would move with nothing in its way. A bed whose
// conductance equals `strength` halves that, so the backwash pump pushes much harder than the tank.
pub table Valve | inlet: Side | outlet: Side | top_speed: Int | strength: F64 {
  shut          | :up         | :down        | 0              | 1.0
  forward       | :up         | :down        | 8              | 9000.0
  reversed      | :down       | :up          | 3              | 600.0
}

// The water that leaves by each side of a cell, in the order of `Side.all`, which is negative where
// it enters. A rate is also the water's speed there, in a speck's units per second.
pub type Outflows = [Int; 4]

pub const still: Outflows = [0; 4]

// Pressures run from 1.0 at the inlet to 0.0 at the outlet. `rate` is the sum across the outlet.
pub data Flow { valve: Valve, outflows: List<Outflows>, pressures: List<F64>, rate: Int }
  where outflows.size == cell_count

// The water that leaves the tube across the sides of its top or its bottom row.
pub spec fn Flow.out_of_end(self, end: Side) -> Int {
  spec row = if end == :up { 0 } else { grid.rows - 1 }
  range_list(0, grid.columns).sum(column => @outflows[row * grid.columns + column][Int(end)])
}

pub spec fn Flow.is_dry_at_bottom(self) -> Bool {
  every cell in cell_count - grid.columns..cell_count { @out_of(cell, :down) == 0 }
}

// Whether no water leaves a blocked cell or enters one, from either cell's point of view.
pub spec fn avoids_blocked_cells(flow: Flow, cells: [Cell]) -> Bool {
  cells.size == cell_count and every cell in 0..cell_count {
    every side: Side {
      if cells[cell].pore() == 0
          or (grid.neighbor(cell, side) is some(next) and cells[next].pore() == 0) {
        flow.out_of(cell, side) == 0
      }
    }
  }
}

// Whether every way from the inlet into the region is through a blocked cell.
pub spec fn is_sealed_off(region: Region, cells: [Cell], inlet: Side) -> Bool {
  cells.size == cell_count and every cell in 0..cell_count {
    every side: Side {
      if region.has(cell) {
        match grid.neighbor(cell, side) {
          some(next) => region.has(next) or cells[cell].pore() == 0 or cells[next].pore() == 0
          none => side != inlet
        }
      }
    }
  }
}

// Whether blocked cells cut the bottom row off from the top, from wall to wall.
pub spec fn is_sealed(cells: [Cell]) -> Bool {
  any region: Region {
    is_sealed_off(region, cells, :up)
      and every cell in cell_count - grid.columns..cell_count { region.has(cell) }
  }
}

pub proof fn a_blocked_row_is_a_seal(cells: [Cell], row: grid.Row) {
  require cells.size == cell_count
  require every cell in 0..cell_count {
    if grid.row_of(cell) == row { cells[cell].pore() == 0 }
  }

  claim is_sealed(cells)

  spec first = max(row, 1) * grid.columns
  spec beneath = range_list(first, cell_count)
  prove every cell in first..cell_count { beneath[cell - first] == cell and beneath.has(cell) }
}

pub spec fn Flow.is_still_in(self, region: Region) -> Bool {
  every cell in 0..cell_count {
    every side: Side {
      if region.has(cell) { @out_of(cell, side) == 0 }
    }
  }
}

// Whether no water moves behind any seal, whatever its shape.
pub spec fn stops_at_seals(flow: Flow, cells: [Cell]) -> Bool {
  every region: Region {
    if is_sealed_off(region, cells, flow.valve.inlet) { flow.is_still_in(region) }
  }
}

pub fn Flow.through(cells: [Cell], valve: Valve) -> Flow {
  require cells.size == cell_count
  claim avoids_blocked_cells(result, cells)
  claim stops_at_seals(result, cells)
  claim result.valve == valve and result.rate == result.out_of_end(valve.outlet)

  pressures = find_pressures(cells, valve)
  push = find_push(cells, pressures, valve)
  outflows = List.filled_by(cell_count, cell => [
    outflow(cells, pressures, valve, push, cell, :up),
    outflow(cells, pressures, valve, push, cell, :down),
    outflow(cells, pressures, valve, push, cell, :left),
    outflow(cells, pressures, valve, push, cell, :right),
  ])

  rate = end_row(valve.outlet).sum(cell => outflows[cell][Int(valve.outlet)])
  Flow { valve, outflows, pressures, rate }
}

pub fn Flow.out_of(self, cell: CellId, side: Side) -> Int { @outflows[cell][Int(side)] }

// The water's average speed down the tube, in cells per second.
pub fn Flow.downward_speed(self) -> F64 {
  F64(@rate * @valve.outlet.dy) / (grid.columns * units_per_cell)
}

// How many times a second the water in a cell is replaced.
pub fn Flow.speed_in(self, cell: CellId) -> F64 {
  F64(@outflows[cell].sum(rate => max(rate, 0))) / units_per_cell
}

fn end_row(side: Side) -> List<CellId> {
  List.filled_by(
    grid.columns,
    column => grid.cell_at(column, if side == :up { 0 } else { grid.rows - 1 }),
  )
}

// Dirt leaves a cell with fewer pores, as well as narrower ones.
fn conductance(cell: Cell) -> F64 { F64(cell.pore() * cell.room()) }

// Water that crosses a side goes through half of each cell, one after the other.
fn conductance_across(cells: [Cell], cell: CellId, side: Side) -> F64 {
  claim if cells[cell].pore() == 0
      or (grid.neighbor(cell, side) is some(next) and cells[next].pore() == 0) {
    is_nothing(result)
  }

  claim if side.dx != 0 and grid.neighbor(cell, side) is none { result == 0.0 }

  near = conductance(cells[cell])
  next = grid.neighbor(cell, side) else return if side.dx == 0 { 2.0 * near } else { 0.0 }
  far = conductance(cells[next])
  if near + far == 0.0 { 0.0 } else { 2.0 * near * far / (near + far) }
}

fn find_pressures(cells: [Cell], valve: Valve) -> List<F64> {
  claim result.size == cell_count
  claim every region: Region {
    if is_sealed_off(region, cells, valve.inlet) { has_no_pressure(result, region) }
  }

  var network = Network()
  for cell in 0..cell_count {
    invariant every region: Region {
      if is_sealed_off(region, cells, valve.inlet) { network.isolates(region) }
    }

    for side in [Side.right, :down] {
      next = grid.neighbor(cell, side) else continue
      network.join(cell, next, conductance_across(cells, cell, side))
    }
  }

  for (side, pressure) in [(valve.inlet, 1.0), (valve.outlet, 0.0)] {
    invariant every region: Region {
      if is_sealed_off(region, cells, valve.inlet) { network.isolates(region) }
    }

    for cell in end_row(side) {
      network.open(cell, pressure, conductance_across(cells, cell, side))
    }
  }

  network.solve()
}

// The pipes resist the water too, so the bed gets a larger share of the push as it clogs.
fn find_push(cells: [Cell], pressures: [F64], valve: Valve) -> F64 {
  whole_bed = end_row(valve.outlet)
    .sum(cell => conductance_across(cells, cell, valve.outlet) * pressures[cell])
  F64(valve.top_speed * units_per_cell * grid.columns) / (whole_bed + valve.strength)
}

fn outflow(
  cells: [Cell],
  pressures: [F64],
  valve: Valve,
  push: F64,
  cell: CellId,
  side: Side,
) -> Int {
  claim every region: Region {
    if region.has(cell)
        and pressures.size == cell_count
        and is_sealed_off(region, cells, valve.inlet)
        and has_no_pressure(pressures, region) {
      result == 0
    }
  }

  if cells[cell].is_blocked() { return 0 }
  beyond = match grid.neighbor(cell, side) {
    some(next) if cells[next].is_blocked() => return 0
    some(next) => pressures[next]
    none => if side == valve.inlet { 1.0 } else { 0.0 }
  }

  (conductance_across(cells, cell, side) * (pressures[cell] - beyond) * push).round().to_int()
    else panic("a flow isn't a number")
}
