// The claims count specks. These tests follow each one.
import random
import ./designs { Preset }
import ./drift { ticks_per_second }
import ./filter { Filter }
import ./pores { Material }

// Whether a speck could get there by one step across and one up or down, in either order.
fn can_get(from: Speck, to: Speck, cells: [Cell]) -> Bool {
  (column, row) = (from.x / 1024, from.y / 1024)
  (new_column, new_row) = (to.x / 1024, to.y / 1024)
  if (column, row) == (new_column, new_row) { return true }
  if (new_column - column).abs() > 1 or (new_row - row).abs() > 1 { return false }
  [(new_column, row), (column, new_row)].any(corner => {
    [(column, row), corner, (new_column, new_row)].all(
      ((x, y)) => cells[y * 24 + x].pore() >= from.grade.diameter
    )
  })
}

// The specks that have come from nowhere that they could have. One at the surface was just poured.
fn strays(before: Bed, after: Bed) -> List<Speck> {
  var lookalikes = Map<(Grade, u8), List<Speck>>()
  for speck in before.suspended + before.trapped {
    lookalikes.get_or_insert((speck.grade, speck.shape), []).push(speck)
  }

  (after.suspended + after.trapped).filter(speck => {
    earlier = lookalikes.get((speck.grade, speck.shape)) else return speck.y > 0
    speck.y > 0 and not earlier.any(from => can_get(from, speck, before.cells))
  })
}

test "in a dirty bed, no tick takes a speck through a pore that it doesn't fit" {
  set_time_limit(3m)
  preset = each(Preset.upside_down, Preset.zigzag, Preset.pleated)
  var filter = Filter(preset.design()), rng = random.new(7)
  filter.set_valve(:forward)
  for _ in 0..35 * ticks_per_second { filter.tick() }
  expect filter.bed.cells.any(cell => cell.load > 0 and cell.is_blocked())

  for round in 0..14 {
    filter.set_valve(if round % 4 == 3 or round > 9 { :reversed } else { :forward })
    patch = List.filled_by(60, _ => grid.cell_at(rng.below(grid.columns), rng.below(grid.rows)))
    _ = filter.paint(patch, Material.all[round % Material.all.size])
    for _ in 0..20 {
      before = copy filter.bed
      filter.tick()
      expect strays(before, filter.bed) == []
    }
  }
}

test "a speck that jumps a cloth is seen as a stray" {
  var before = Bed(List.filled(grid.cell_count, Material.water))
  before.pour(:medium, 0)
  var after = copy before
  for _ in 0..2 { _ = after.slide(0, :down, 1000) }
  expect strays(before, after) == []
  before.paint(grid.cell_at(0, 1), :cloth)
  expect strays(before, after).size == 1
}

test "mud only lands where it fits, even once a crust has grown all the way up to the surface" {
  set_time_limit(3m)

  // A shelf of clay with one hole in it never seals, so the whole tankful heaps up on it.
  var filter = Filter(Preset.empty.design())
  shelf = List.filled_by(grid.columns, column => grid.cell_at(column, 12))
  expect filter.paint(shelf[..12] + shelf[13..], :clay)
  filter.set_valve(:forward)
  while filter.flow.rate > 0 {
    surface = copy filter.bed.cells[..grid.columns]
    filter.tick()
    landed = filter.bed.suspended.filter(speck => speck.y == 0)
    expect landed.filter(speck => surface[speck.cell()].pore() < speck.grade.diameter) == []
  }

  expect filter.bed.trapped.any(speck => grid.row_of(speck.cell()) == 1)
}
