import random
import ../test_helpers/filters { poured, run }
import ../test_helpers/samples { bed_of }
import ./bed { Design }
import ./designs { Preset }
import ./filter { Filter }
import ./pores { Material }
import ./specks { Tally }
import ./trial { Trial }

fn clean_rate(design: Design) -> Int { poured(design, 0).flow.rate }

fn whole_row(row: grid.Row) -> List<CellId> {
  List.filled_by(grid.columns, column => grid.cell_at(column, row))
}

// Six layers of any material that lets water through, with shelves and lumps of clay among them.
fn random_design(seed: Int) -> Design {
  var rng = random.new(u64(seed))
  porous = Material.all.filter(material => material != :clay)
  layers = List.filled_by(6, _ => porous[rng.below(porous.size)])
  var design: Design = List.filled_by(grid.cell_count, cell => {
    depth = grid.row_of(cell) - grid.first_bed_row
    if depth < 0 { :water } else if rng.below(12) == 0 { :clay } else { layers[depth / 4] }
  })

  for _ in 0..3 {
    (row, start) = (grid.first_bed_row + rng.below(24), rng.below(12))
    for column in start..start + 13 { design[grid.cell_at(column, row)] = :clay }
  }

  design
}

test "a backwash clears a clogged Zigzag, round its shelves of clay" {
  set_time_limit(2m)
  design = Preset.zigzag.design()
  var filter = poured(design, 65)
  expect filter.flow.rate == 0
  run(edit filter, :reversed, 40)
  expect filter.bed.trapped.is_empty()
  expect filter.bed.washed_out.total() > filter.bed.poured.total() * 8 / 10
  filter.set_valve(:forward)
  expect filter.flow.rate == clean_rate(design)
}

test "a backwash leaves no specks lying in the corners of Zigzag's shelves" {
  set_time_limit(2m)
  var filter = poured(Preset.zigzag.design(), 65)
  run(edit filter, :reversed, 90)
  expect filter.bed.washed_out.total() == filter.bed.poured.total() - filter.bed.through.total()
}

test "a backwash clears a design that nobody planned, clay and all" {
  set_time_limit(3m)
  design = random_design(each(0..8))
  var filter = poured(design, 40)
  dirt = filter.bed.trapped.size
  run(edit filter, :reversed, 45)
  expect dirt > 1000 and filter.bed.trapped.size < dirt / 20
  expect filter.bed.washed_out.total() > filter.bed.poured.total() * 3 / 4
  filter.set_valve(:forward)
  expect filter.flow.rate > clean_rate(design) * 99 / 100
}

test "wherever a backwash's water runs, it carries the specks away in the end" {
  set_time_limit(3m)
  var filter = poured(random_design(each(8..16)), 20)
  expect filter.bed.poured.total() > 1000
  for _ in 0..10 {
    run(edit filter, :reversed, 30)
    if specks_in_running_water(filter) == 0 { break }
  }

  expect specks_in_running_water(filter) == 0
}

fn specks_in_running_water(filter: Filter) -> Int {
  (filter.bed.suspended + filter.bed.trapped).count(
    speck => filter.flow.speed_in(speck.cell()) > 0.0
  )
}

test "a wall of clay stops a backwash, until there's a hole in it" {
  set_time_limit(2m)
  var filter = poured(Preset.graded.design(), 15)
  expect filter.paint(whole_row(30), :clay)
  dirt = copy filter.bed.trapped
  run(edit filter, :reversed, 5)
  expect filter.bed.trapped == dirt and filter.bed.washed_out.total() == 0

  expect filter.paint([grid.cell_at(3, 30)], :gravel)
  run(edit filter, :reversed, 40)
  expect filter.bed.washed_out.total() > dirt.size * 3 / 4
}

test "specks that have been buried in clay stay there, and all the others are lifted" {
  set_time_limit(2m)
  var filter = poured(Preset.graded.design(), 15)
  lump = whole_row(20)[..12] + whole_row(21)[..12]
  expect filter.paint(lump, :clay)
  run(edit filter, :forward, 1)
  buried = filter.bed.trapped.count(speck => lump.has(speck.cell()))
  run(edit filter, :reversed, 40)
  expect buried > 50 and filter.bed.trapped.count(speck => lump.has(speck.cell())) == buried
  expect filter.bed.trapped.size == buried
}

test "specks stay under an upturned cup that they don't fit through" {
  set_time_limit(5m)
  var trial = Trial(bed_of((column, row) => {
    is_cup = (row == 4 and 4 <= column <= 19) or (4 <= row <= 10 and column is 4 | 19)
    if is_cup or row >= 21 { :cloth } else { :gravel }
  }))

  while not trial.status().is_finished { trial.tick() }
  expect (trial.status(), trial.clear_ml(), trial.percent_used()) == (:clogged, 380, 23)
  var filter = copy trial.filter
  run(edit filter, :reversed, 300)
  expect filter.bed.trapped.is_empty()
  expect Tally.of(filter.bed.suspended) == Tally { coarse: 18, medium: 198 }
  for speck in filter.bed.suspended {
    (column, row) = (grid.column_of(speck.cell()), grid.row_of(speck.cell()) - grid.first_bed_row)
    expect 4 < column < 19 and 4 < row <= 10
  }
}
