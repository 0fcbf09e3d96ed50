// An amount of water outside the tube, with the specks that are in it.
import ./drift { ticks_per_second }
import ./specks { Tally, units_per_cell }

const cells_per_ml = 6

// Water is counted in drops. One is what a flow's rate of 1 carries in a tick.
pub const drops_per_ml = cells_per_ml * units_per_cell * ticks_per_second

pub fn ml_per_second(rate: Int) -> F64 { F64(rate * ticks_per_second) / drops_per_ml }

pub data Water { drops: Size = 0, specks: Tally = Tally {} }

pub fn Water.ml(self) -> Int { @drops / drops_per_ml }

pub fn Water.plus(self, other: Water) -> Water {
  Water { drops: @drops + other.drops, specks: @specks.plus(other.specks) }
}
