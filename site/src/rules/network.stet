// Finds the pressures at which as much water leaves each cell as enters it.
//
// An almost sealed crust is thousands of times tighter than open water, so a solver that relaxes
// toward the answer would take too long. This one uses Gaussian elimination, which is quick here
// because a cell is only ever joined to those within one row of it.
import ./grid { CellId, cell_count }

const reach = grid.columns

// Each cell leaks too little to notice, so that a sealed pocket has a pressure of zero.
const leak = 1e-6

// `links[cell * reach + k]` is the conductance from a cell to the one that's k + 1 after it.
// `outside` is each cell's conductance to the tube's ends, and `inflow` is what those push in.
pub type Network { links: List<F64>, outside: List<F64>, inflow: List<F64> }

pub fn Network.new() -> Network {
  Network {
    links: List.filled(cell_count * reach, 0.0),
    outside: List.filled(cell_count, leak),
    inflow: List.filled(cell_count, 0.0),
  }
}

pub fn Network.join(edit self, cell: CellId, later: CellId, conductance: F64) {
  require cell < later <= cell + reach

  @links[cell * reach + later - cell - 1] += conductance
}

// Joins a cell to water that's held at a fixed pressure.
pub fn Network.open(edit self, cell: CellId, pressure: F64, conductance: F64) {
  @outside[cell] += conductance
  @inflow[cell] += conductance * pressure
}

pub fn Network.solve(take self) -> List<F64> {
  var totals = List<F64>()
  for cell in 0..cell_count { totals.push(@eliminate(cell)) }

  var pressures = List.filled(cell_count, 0.0)
  for cell in reverse 0..cell_count {
    var pushed = @inflow[cell]
    for k in 0..min(reach, cell_count - 1 - cell) {
      pushed += @links[cell * reach + k] * pressures[cell + k + 1]
    }

    pressures[cell] = pushed / totals[cell]
  }

  pressures
}

// Takes a cell out of the network, by joining its later neighbors directly to each other. Returns
// the sum of its conductances.
fn Network.eliminate(edit self, cell: CellId) -> F64 {
  start = cell * reach
  var total = @outside[cell]
  for k in 0..reach { total += @links[start + k] }

  for k in 0..reach {
    share = @links[start + k] / total
    if share == 0.0 { continue }
    other = cell + k + 1
    @outside[other] += share * @outside[cell]
    @inflow[other] += share * @inflow[cell]
    for j in k + 1..reach {
      @links[other * reach + j - k - 1] += share * @links[start + j]
    }
  }

  total
}
