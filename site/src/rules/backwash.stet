// Reversed water doesn't loosen a bed evenly. It bursts up through one narrow channel after
// another, and each of these vents sends up a plume of dirt.
import ./bed { Bed }
import ./dice { Dice }
import ./flow { Flow }
import ./grid { CellId, Side }
import ./specks { units_per_cell }

const seconds_between_vents = 2.0
const vent_seconds = 4.5

// `x` is in cells.
pub data Vent { x: F64, age: F64 = 0.0 }

// Ages the vents, and now and then opens a new one under some trapped dirt.
pub fn renew_vents(edit vents: List<Vent>, bed: Bed, seconds: F64, edit dice: Dice) {
  for edit vent in vents { vent.age += seconds }
  vents.retain(vent => vent.age < vent_seconds)
  if vents.any(vent => vent.age < seconds_between_vents) { return }

  // Dirt that's buried in clay never lifts, so in the end it would draw every vent to itself.
  dirt = bed.trapped.filter(speck => bed.cells[speck.cell()].material != :clay)
  if dirt.is_empty() { return }
  vents.push(Vent { x: F64(dirt[dice.below(dirt.size)].x) / units_per_cell })
}

pub fn lift_specks(edit bed: Bed, flow: Flow, vents: [Vent], seconds: F64, edit dice: Dice) {
  claim bed.has_specks_as_in(old bed) and bed.has_layers_as_in(old bed)

  chances =
    List.filled_by(grid.columns, column => lifts_per_second(vents, F64(column) + 0.5) * seconds)
  for index in reverse 0..bed.trapped.size {
    cell = bed.trapped[index].cell()
    if dice.chance(chances[grid.column_of(cell)]) and is_scoured(bed, flow, cell) {
      bed.lift(index)
    }
  }
}

fn lifts_per_second(vents: [Vent], x: F64) -> F64 {
  0.01 + vents.sum(vent => 1.3 * (-((x - vent.x) / 1.7).powi(4)).exp())
}

// No water moves in a blocked cell, but the pump's pressure can still break it open from the side.
fn is_scoured(bed: Bed, flow: Flow, cell: CellId) -> Bool {
  if bed.cells[cell].material == :clay { return false }
  if not bed.cells[cell].is_blocked() { return flow.speed_in(cell) > 0.0 }
  Side.all.any(side => match grid.neighbor(cell, side) {
    some(next) => flow.pressures[next] > 1e-6
    none => side == :down
  })
}
