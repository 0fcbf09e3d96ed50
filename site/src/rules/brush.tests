test "a layer spans the tube, in every row that the stroke crosses" {
  cells = Shape.layer.stroke(Place { column: 3, row: 20 }, Place { column: 9, row: 23 })
  expect (cells.size, cells[0], cells[95]) == (96, 480, 575)
}

test "a blob doesn't wrap round the glass, and a stroke outside it paints nothing" {
  (edge, outside) = (Place { column: 0, row: 20 }, Place { column: -1, row: 20 })
  expect Shape.blob.stroke(edge, edge).map(grid.column_of).max() == 2
  expect Shape.layer.stroke(outside, outside).is_empty()
}
