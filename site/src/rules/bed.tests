// Open water, but for the second row.
fn with_layer(material: Material) -> Bed {
  Bed(List.filled_by(grid.cell_count, cell => if cell / grid.columns == 1 {
    material
  } else {
    :water
  }))
}

// Pushes the first speck until it stops or leaves.
fn push(edit bed: Bed, side: Side) -> Move {
  loop {
    move = bed.slide(0, side, 1000)
    if move != :moved { return move }
  }
}

test "sand stops a coarse speck, and lets a medium one out at the bottom" {
  var bed = with_layer(:sand)
  bed.pour(:medium, 5000)
  expect push(edit bed, :down) == :left_the_tube
  bed.pour(:coarse, 5000)
  expect push(edit bed, :down) == :stopped
  expect bed.suspended == [Speck { grade: :coarse, x: 5000, y: 1000 }]
  expect bed.through == Tally { medium: 1 }
  expect bed.poured == Tally { coarse: 1, medium: 1 }
}

test "the glass stops a speck, and the top lets it be washed out" {
  var bed = with_layer(:sand)
  bed.pour(:fine, 5000)
  expect push(edit bed, :left) == :stopped
  expect push(edit bed, :right) == :stopped
  expect push(edit bed, :up) == :left_the_tube
  expect (bed.washed_out, bed.through) == (Tally { fine: 1 }, Tally {})
}

test "trapped coarse specks make gravel stop a medium one, until one of them is lifted" {
  var bed = with_layer(:gravel)
  for index in 0..11 {
    bed.pour(:coarse, 0)
    for _ in 0..2 { _ = bed.slide(index, :down, 1000) }
  }

  for _ in 0..11 { bed.trap(0) }
  bed.pour(:medium, 0)
  expect push(edit bed, :down) == :stopped
  bed.lift(0)
  expect push(edit bed, :down) == :left_the_tube
}

test "a speck that's painted into cloth can't leave it" {
  var bed = with_layer(:water)
  bed.pour(:coarse, 0)
  for _ in 0..2 { _ = bed.slide(0, :down, 1000) }
  bed.paint(grid.cell_at(0, 1), :cloth)
  for side in Side.all { expect push(edit bed, side) == :stopped }
}
