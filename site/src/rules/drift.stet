// How the water carries suspended specks along.
import ./bed { Bed }
import ./dice { Dice }
import ./enclosure
import ./flow { Flow }
import ./grid { Side }
import ./specks { Grade, Speck, units_per_cell }
import ./swirl { Swirl }

pub const ticks_per_second = 60

// In a speck's units per second.
table sinking_speed(grade: Grade) -> F64 {
  :coarse => 700.0
  :medium => 260.0
  :fine   => 70.0
}

// Moves every suspended speck for one tick.
pub fn carry_specks(edit bed: Bed, flow: Flow, swirl: Swirl, edit dice: Dice) {
  claim identical(bed.cells, old bed.cells)
  claim enclosure.are_kept(bed.cells, old bed, bed)
  claim if flow.valve == :reversed {
    bed.through == old bed.through
  } else {
    bed.washed_out == old bed.washed_out
  }

  claim if flow.is_dry_at_bottom() { bed.through == old bed.through }

  for index in reverse 0..bed.suspended.size {
    speck = bed.suspended[index]
    (across, down) = current_at(speck, flow, swirl)

    // Among grains the water twists and turns, which scatters the specks.
    is_among_grains = bed.cells[speck.cell()].material != :water
    scatter = 500.0 + (if is_among_grains { 1.5 * (across.abs() + down.abs()) } else { 0.0 })
    sideways = across + dice.between(-scatter, scatter)

    // A backwash churns specks up. If they sank, those on a shelf of clay would never leave it,
    // since no water rises from there.
    is_churned = flow.valve == :reversed and flow.speed_in(speck.cell()) > 0.0
    downward =
      down + (if is_churned { dice.between(-scatter, scatter) } else { sinking_speed(speck.grade) })
    push(edit bed, flow, index, if sideways < 0.0 { :left } else { :right }, sideways.abs())
    push(edit bed, flow, index, if downward < 0.0 { :up } else { :down }, downward.abs())
  }
}

// The water's speed changes evenly from one side of a cell to the other.
fn current_at(speck: Speck, flow: Flow, swirl: Swirl) -> (F64, F64) {
  [up, down, left, right] = flow.outflows[speck.cell()]
  x = F64(speck.gap_to(:left)) / units_per_cell
  y = F64(speck.gap_to(:up)) / units_per_cell
  (eddy_x, eddy_y) = swirl.velocity_in(speck.cell(), x, y)
  (
    F64(right) * x - F64(left) * (1.0 - x) + eddy_x * units_per_cell,
    F64(down) * y - F64(up) * (1.0 - y) + eddy_y * units_per_cell,
  )
}

fn push(edit bed: Bed, flow: Flow, index: Size, side: Side, speed: F64) {
  speck = bed.suspended[index]
  stride = (speed / ticks_per_second + 0.5).to_int_clamped(0, units_per_cell - 1)

  // A speck only leaves the tube by the outlet, and along with some water.
  is_leaving = stride > speck.gap_to(side) and grid.neighbor(speck.cell(), side) is none
  if is_leaving and (side != flow.valve.outlet or flow.out_of(speck.cell(), side) <= 0) { return }
  _ = bed.slide(index, side, stride)
}
