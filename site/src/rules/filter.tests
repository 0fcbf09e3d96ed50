import ../test_helpers/filters { poured, run }
import ./designs { Preset }
import ./specks { Tally }

test "an empty tube takes 28.8 mL a second, with ten specks in each, and traps none" {
  filter = poured(Preset.empty.design(), 10)
  expect filter.tank_drops / drops_per_ml == 1500 - 288
  expect filter.bed.poured == Tally { coarse: 288, medium: 863, fine: 1726 }
  expect filter.bed.trapped.is_empty()
  expect filter.bed.through.total() > 1200
}

test "graded layers trap smaller specks deeper down" {
  trapped = poured(Preset.graded.design(), 12).bed.trapped
  depths = Grade.all.map(grade => {
    rows = trapped.filter(speck => speck.grade == grade).map(speck => grid.row_of(speck.cell()))
    rows.sum() / rows.size
  })

  expect depths[0] + 3 < depths[1] and depths[1] + 3 < depths[2]
}

test "cloth on top keeps all but the fine specks in a crust, which seals it" {
  set_time_limit(2m)
  filter = poured(Preset.upside_down.design(), 60)
  beneath = (filter.bed.trapped + filter.bed.suspended).filter(
    speck => grid.row_of(speck.cell()) >= grid.first_bed_row
  )
  expect Tally.of(beneath) == Tally { fine: beneath.size }
  expect filter.bed.through.total() == filter.bed.through.fine > 0
  expect filter.flow.rate == 0
}

test "with the valve shut, specks sink but none leaves" {
  var filter = poured(Preset.empty.design(), 6)
  before = filter.bed.suspended
  run(edit filter, :shut, 2)
  expect filter.bed.suspended.size == before.size
  expect filter.bed.suspended.sum(speck => speck.y) > before.sum(speck => speck.y)
}

test "the same layers give over twice the clear water with the coarse ones on top" {
  set_time_limit(2m)
  (graded, upside_down) =
    (poured(Preset.graded.design(), 80).beakers, poured(Preset.upside_down.design(), 60).beakers)
  expect graded.clear.ml() > 2 * upside_down.clear.ml() > 0
}

test "gravel alone empties the tank, and none of it comes out clear" {
  set_time_limit(2m)
  filter = poured(Preset.all_gravel.design(), 60)
  expect (filter.beakers.clear.ml(), filter.beakers.cloudy.ml()) == (0, 1500)
  expect filter.bed.poured == Tally { coarse: 1500, medium: 4500, fine: 9000 }
  expect filter.flow.rate == 0
}

test "a backwash breaks a sealed crust and carries it out at the top, and the water runs again" {
  set_time_limit(2m)
  var filter = poured(Preset.upside_down.design(), 60)
  (through, tank_drops) = (filter.bed.through, filter.tank_drops)
  run(edit filter, :reversed, 35)
  expect filter.bed.washed_out.total() > filter.bed.poured.total() * 9 / 10
  expect (filter.bed.through, filter.tank_drops) == (through, tank_drops)
  filter.set_valve(:forward)
  expect filter.ml_per_second() > 20.0
}

test "dirt first comes up in a plume, and not from the whole width" {
  var filter = poured(Preset.graded.design(), 15)
  before = filter.bed.suspended.size
  run(edit filter, :reversed, 1)
  lifted = filter.bed.suspended[before..].map(speck => grid.column_of(speck.cell())).sorted()
  expect lifted.size > 100
  expect lifted[lifted.size * 4 / 5] - lifted[lifted.size / 5] <= 4
}

test "a hole in a sealed crust lets the water through again" {
  set_time_limit(2m)
  var filter = poured(Preset.upside_down.design(), 60)
  hole = List.filled_by(16, row => grid.cell_at(5, row))
  expect not filter.paint(hole[..12], :sand)
  expect filter.paint(hole, :water)
  expect filter.ml_per_second() > 5.0
}

test "a diagonal of clay that only touches at its corners delivers nothing, until one cell is opened" {
  var filter = poured(Preset.empty.design(), 6)
  diagonal = List.filled_by(grid.columns, column => grid.cell_at(column, 12 + column))
  expect filter.paint(diagonal, :clay)
  (beakers, tank_drops) = (copy filter.beakers, filter.tank_drops)
  run(edit filter, :forward, 3)
  expect (filter.beakers, filter.tank_drops) == (beakers, tank_drops)

  expect filter.paint([diagonal[9]], :water)
  run(edit filter, :forward, 1)
  expect filter.beakers.drops() > beakers.drops() + 20 * drops_per_ml
}

test "clay that's painted into eddies stills them at once, even if the lab is paused" {
  var filter = poured(Preset.empty.design(), 4)
  wall = List.filled_by(12 * grid.columns, k => CellId(grid.cell_at(0, 12) + k))
  expect wall.any(cell => filter.swirl.velocity_in(cell, 0.5, 0.5).1.abs() > 1.0)
  expect filter.paint(wall, :clay)
  expect wall.all(cell => filter.swirl.velocity_in(cell, 0.5, 0.5) == (0.0, 0.0))
}
