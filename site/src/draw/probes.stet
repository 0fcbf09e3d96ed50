// What the shaders are told about each cell.
import gpu { Buffer }
import graphics { Grid }
import shading { Vec2, vec2 }
import ../rules/filter { Filter }
import ../rules/grid { CellId }
import ../rules/pores { Cell }
import ../rules/specks { units_per_cell }
import ./layout

// `velocity` is in cells per second. `passing` is the share of the filter's water that goes by to
// the left of the cell's top right corner. `plugged` is 1.0 if dirt has blocked the cell.
pub data Probe { velocity: Vec2 = Vec2.zero(), passing: F32 = 0, pore: F32 = 0, plugged: F32 = 0 }
pub Probe is vector

pub fn measure(filter: Filter) -> Grid<Probe> {
  var probes = Grid.filled(grid.columns, grid.rows, Probe {})
  probes.cells = Buffer.of(probe_each_cell(filter))
  probes
}

fn probe_each_cell(filter: Filter) -> List<Probe> {
  // A cell is marked as blocked by dirt exactly when it's completely blocked and isn't clay.
  claim result.size == grid.cell_count and every cell, contents in filter.bed.cells {
    result[cell].plugged == if contents.pore() == 0 and contents.material != :clay { 1 } else { 0 }
  }

  var found = List<Probe>(), passing = 0
  whole_flow = F32(max(filter.flow.rate, 1) * filter.flow.valve.outlet.dy)
  for cell, contents in filter.bed.cells {
    if grid.column_of(cell) == 0 { passing = 0 }
    passing -= filter.flow.out_of(cell, :up)
    found.push(Probe {
      velocity: velocity_in(filter, cell),
      passing: F32(passing) / whole_flow,
      pore: F32(contents.pore()),
      plugged: if is_plugged(contents) { 1 } else { 0 },
    })
  }

  found
}

fn is_plugged(cell: Cell) -> Bool {
  // Sludge marks just the cells that are blocked, and wouldn't be if they were clean.
  claim result == (cell.pore() == 0 and Cell { ..cell, load: 0 }.pore() > 0)

  cell.is_blocked() and cell.material != :clay
}

fn velocity_in(filter: Filter, cell: CellId) -> Vec2 {
  // The shaders are told of no current in a blocked cell.
  claim if filter.bed.cells[cell].pore() == 0 { result.x == 0 and result.y == 0 }

  [up, down, left, right] = filter.flow.outflows[cell]
  (eddy_x, eddy_y) = filter.swirl.velocity_in(cell, 0.5, 0.5)
  spec is_blocked = filter.bed.cells[cell].pore() == 0
  prove if is_blocked {
    every side: grid.Side { filter.flow.out_of(cell, side) == 0 }
  }

  prove if is_blocked { right - left == 0 and down - up == 0 }
  prove if is_blocked { eddy_x == 0.0 and eddy_y == 0.0 }
  vec2(F32(right - left), F32(down - up)) / F32(2 * units_per_cell) + vec2(F32(eddy_x), F32(eddy_y))
}

pub fn in_cell(probes: Grid<Probe>, at: Vec2) -> Probe {
  probes.at(at.x.to_int_clamped(0, grid.columns), at.y.to_int_clamped(0, grid.rows))
}

pub fn blended(probes: Grid<Probe>, at: Vec2) -> Probe {
  probes.sample(at / layout.tube.size(), (a, b, t) => a + (b - a) * t)
}
