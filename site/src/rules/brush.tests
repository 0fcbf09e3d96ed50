test "a layer spans the tube, in every row that the stroke crosses" {
  cells = Shape.layer.stroke(Place { column: 3, row: 20 }, Place { column: 9, row: 23 })
  expect (cells.size, cells[0], cells[95]) == (96, 480, 575)
}

test "a blob doesn't wrap round the glass, and a stroke outside it paints nothing" {
  (edge, outside) = (Place { column: 0, row: 20 }, Place { column: -1, row: 20 })
  expect Shape.blob.stroke(edge, edge).map(grid.column_of).max() == 2
  expect Shape.layer.stroke(outside, outside).is_empty()
}

test "a dot's stroke is an unbroken line between its two ends" (start: CellId, end: CellId) {
  (from, to) = (place_of(start), place_of(end))
  cells = Shape.dot.stroke(from, to)
  (wide, high) = ((to.column - from.column).abs(), (to.row - from.row).abs())
  expect cells.has(start) and cells.has(end) and cells.size == max(wide, high) + 1
  for place in cells.map(place_of) {
    off_line = (place.column - from.column) * (to.row - from.row)
      - (place.row - from.row) * (to.column - from.column)
    expect off_line.abs() <= max(wide, high)
  }
}

test "a blob is five cells across, without its corners" {
  center = Place { column: 10, row: 20 }
  cells = Shape.blob.stroke(center, center)
  expect [18, 19, 20, 21, 22].map(row => cells.count(cell => cell / 24 == row)) == [3, 5, 5, 5, 3]
  expect (cells.size, cells[0]) == (21, 18 * 24 + 9)
}

fn place_of(cell: CellId) -> Place { Place { column: cell % 24, row: cell / 24 } }
