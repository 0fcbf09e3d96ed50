// Finds the pressures at which as much water leaves each cell as enters it.
//
// An almost sealed crust is thousands of times tighter than open water, so a solver that relaxes
// toward the answer would take too long. This one uses Gaussian elimination, which is quick here
// because a cell is only ever joined to those within one row of it.
import ./grid { CellId, Region, cell_count }

const reach = grid.columns

// Each cell leaks too little to notice, so that a sealed pocket has a pressure of zero.
const leak = 1e-6

// `links[cell * reach + k]` is the conductance from a cell to the one that's k + 1 after it.
// `outside` is each cell's conductance to the tube's ends, and `inflow` is what those push in.
pub type Network { links: List<F64>, outside: List<F64>, inflow: List<F64> }
  claim @links.size == cell_count * reach and @inflow.size == cell_count

// Zero times infinity is NaN. If that counts as nothing too, a proof needn't bound any number.
pub spec fn is_nothing(amount: F64) -> Bool { amount == 0.0 or amount.is_nan() }

// Whether nothing is pushed into the region, and nothing joins it to the other cells.
pub spec fn Network.isolates(self, region: Region) -> Bool {
  (every cell in 0..cell_count {
    if region.has(cell) { is_nothing(@inflow[cell]) }
  })
    and every link in 0..cell_count * reach {
      if region.has(link / reach) != region.has(link / reach + link % reach + 1) {
        is_nothing(@links[link])
      }
    }
}

pub fn Network.new() -> Network {
  claim every region: Region { result.isolates(region) }

  Network {
    links: List.filled(cell_count * reach, 0.0),
    outside: List.filled(cell_count, leak),
    inflow: List.filled(cell_count, 0.0),
  }
}

pub fn Network.join(edit self, cell: CellId, later: CellId, conductance: F64) {
  require cell < later <= cell + reach
  claim every region: Region {
    if (old self).isolates(region)
        and (region.has(cell) == region.has(later) or is_nothing(conductance)) {
      @isolates(region)
    }
  }

  @links[cell * reach + later - cell - 1] += conductance
}

// Joins a cell to water that's held at a fixed pressure.
pub fn Network.open(edit self, cell: CellId, pressure: F64, conductance: F64) {
  claim every region: Region {
    if (old self).isolates(region) and (not region.has(cell) or pressure == 0.0) {
      @isolates(region)
    }
  }

  @outside[cell] += conductance
  @inflow[cell] += conductance * pressure
}

pub spec fn has_no_pressure(pressures: [F64], region: Region) -> Bool {
  every cell, pressure in pressures {
    if region.has(cell) { is_nothing(pressure) }
  }
}

// A region that's isolated gets no pressure, however the numbers round.
pub fn Network.solve(take self) -> List<F64> {
  claim result.size == cell_count
  claim every region: Region {
    if (old self).isolates(region) { has_no_pressure(result, region) }
  }

  var totals = List<F64>()
  for cell in 0..cell_count {
    invariant every region: Region {
      if (old self).isolates(region) { @isolates(region) }
    }

    totals.push(@eliminate(cell))
  }

  var pressures = List.filled(cell_count, 0.0)
  for cell in reverse 0..cell_count {
    invariant every region: Region {
      if @isolates(region) { has_no_pressure(pressures, region) }
    }

    var pushed = @inflow[cell]
    for k in 0..min(reach, cell_count - 1 - cell) {
      invariant every region: Region {
        if @isolates(region) and region.has(cell) { is_nothing(pushed) }
      }

      pushed += @links[cell * reach + k] * pressures[cell + k + 1]
    }

    pressures[cell] = pushed / totals[cell]
  }

  pressures
}

// Takes a cell out of the network, by joining its later neighbors directly to each other. Returns
// the sum of its conductances.
fn Network.eliminate(edit self, cell: CellId) -> F64 {
  claim every region: Region {
    if (old self).isolates(region) { @isolates(region) }
  }

  start = cell * reach
  var total = @outside[cell]
  for k in 0..reach { total += @links[start + k] }

  for k in 0..reach {
    invariant every region: Region {
      if (old self).isolates(region) { @isolates(region) }
    }

    share = @links[start + k] / total
    if share == 0.0 { continue }
    other = cell + k + 1
    @outside[other] += share * @outside[cell]
    @inflow[other] += share * @inflow[cell]
    for j in k + 1..reach {
      @links[other * reach + j - k - 1] += share * @links[start + j]
    }
  }

  total
}
