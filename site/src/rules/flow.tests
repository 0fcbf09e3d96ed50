import random
import ./pores { Material }

fn filled(material: Material) -> List<Cell> { List.filled(cell_count, Cell { material }) }

// Sand, in which dirt has blocked row 20 from the left up to this column.
fn blocked_up_to(end: Int) -> List<Cell> {
  var cells = filled(:sand)
  for column in 0..end { cells[grid.cell_at(column, 20)].load = pores.capacity }
  cells
}

test "even sand passes what Darcy's law says, straight down" {
  // The bed's conductance is 250 * 100 * 24 / 36, which is 0.649 of that plus the valve's 9,000.
  flow = Flow.through(filled(:sand), :forward)
  expect flow.outflows.all(rates => rates == [-5319, 5319, 0, 0])
  expect flow.rate == 5319 * 24
}

test "a shut valve passes nothing, and a reversed one sends the water up" {
  expect Flow.through(filled(:sand), :shut).outflows.all(rates => rates == still)
  expect Flow.through(filled(:sand), :reversed).outflows.all(rates => rates == [2965, -2965, 0, 0])
}

test "blocked cells divert all of the water through the one that's still open" {
  flow = Flow.through(blocked_up_to(23), :forward)
  expect flow.outflows[grid.cell_at(22, 20)] == still
  expect flow.out_of(grid.cell_at(22, 19), :right) > flow.rate / 10
  expect (flow.out_of(grid.cell_at(23, 20), :down) - flow.rate).abs() <= grid.columns / 2
  expect 0 < flow.rate < 5319 * 24
}

test "a sealed row stops all of the water, either way" {
  flow = Flow.through(blocked_up_to(24), each(Valve.forward, Valve.reversed))
  expect flow.outflows.all(rates => rates == still)
}

test "in any bed, water is neither made nor lost, beyond rounding" (
  patches: List<(CellId, u8, Material, u8)>,
  valve: Valve,
) {
  var cells = filled(:water)
  for (start, length, material, load) in patches {
    for cell in start..min(start + length % 30, cell_count) {
      cells[cell] = Cell { material, load }
    }
  }

  flow = Flow.through(cells, valve)
  for cell in 0..cell_count {
    expect flow.outflows[cell].sum().abs() <= 2
    for (side, back) in [(Side.down, Side.up), (:right, :left)] {
      next = grid.neighbor(cell, side) else continue
      expect flow.out_of(cell, side) == -flow.out_of(next, back)
    }
  }
}

// Walks from the top row through the cells that aren't blocked, with no thought of pressures.
fn has_way_down(cells: [Cell]) -> Bool {
  var seen = Set<CellId>(), waiting = List.filled_by(grid.columns, column => CellId(column))
  while waiting.pop() is some(cell) {
    if cells[cell].pore() == 0 or seen.has(cell) { continue }
    if grid.row_of(cell) == grid.rows - 1 { return true }
    seen.add(cell)
    waiting.append(Side.all.filter_map(side => grid.neighbor(cell, side)))
  }

  false
}

test "water runs just when there's a way through, and as much crosses each row as leaves" (
  seed: u32,
) {
  // With two cells in five blocked, about as many beds are sealed as aren't.
  var rng = random.new(seed)
  cells = List.filled_by(cell_count, _ => if rng.below(5) < 2 {
    Cell { material: :gravel, load: pores.capacity }
  } else {
    Cell { material: :sand, load: rng.below(60) }
  })

  flow = Flow.through(cells, each(Valve.forward, Valve.reversed))
  if has_way_down(cells) { expect flow.rate > 0 } else { expect flow.rate == 0 }
  for row in flow.outflows.chunks(grid.columns) {
    expect (row.sum(rates => rates[Int(flow.valve.outlet)]) - flow.rate).abs() <= grid.columns
  }
}
