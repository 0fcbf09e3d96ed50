test "a billow rises in its middle and falls at its sides, and doesn't stir the bed" {
  cells = List.filled_by(grid.cell_count, cell => Cell {
    material: if grid.row_of(cell) < 12 { :water } else { :sand },
  })

  var swirl = Swirl()
  swirl.add(Billow { x: 10.5, y: 11.0, speed: -8.0 })
  swirl.advance(cells, 0.0, 0.3)
  expect swirl.velocity_in(grid.cell_at(10, 10), 0.5, 0.5).1 < -4.0
  expect swirl.velocity_in(grid.cell_at(12, 10), 0.5, 0.5).1 > 1.0
  expect swirl.velocity_in(grid.cell_at(10, 12), 0.5, 0.0) == (0.0, 0.0)
}
