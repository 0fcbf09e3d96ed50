// A filter's layers, and every speck that has been poured on them. Other modules can only move a
// speck by these methods, so the rules here hold however the water pushes.
import ./enclosure { Enclosure, are_kept }
import ./grid { CellId, Side }
import ./pores { Cell, Material }
import ./specks { Grade, Speck, Tally, units_per_cell }

// The material of each cell.
pub type Design = List<Material>
  where it.size == grid.cell_count and every cell in 0..grid.columns { it[cell] == :water }

// One move is shorter than a cell, so a speck can't jump over one.
pub type Stride = Int where 0 <= it < units_per_cell

// Specks leave by the outlet at the bottom, or by the one at the top when the flow is reversed.
pub type Bed {
  pub readonly cells: List<Cell>,
  pub readonly suspended: List<Speck> = [],
  pub readonly trapped: List<Speck> = [],
  pub readonly poured: Tally = Tally {},
  pub readonly through: Tally = Tally {},
  pub readonly washed_out: Tally = Tally {},
} where cells.size == grid.cell_count
  // Every speck is suspended, trapped or through an outlet, counted by size.
  claim every grade: Grade {
    @poured.get(grade)
      == @suspended.count(speck => speck.grade == grade)
        + @trapped.count(speck => speck.grade == grade)
        + @through.get(grade)
        + @washed_out.get(grade)
  }
  // A cell's pores are narrowed by just the specks that are trapped in it.
  claim every cell in 0..grid.cell_count {
    @cells[cell].load == @trapped.sum(speck => bulk_in(cell, speck))
  }
  // Mud lands anywhere in the top row, so nothing may ever narrow it.
  claim every cell in 0..grid.columns { @cells[cell] == Cell { material: :water, load: 0 } }

spec fn bulk_in(cell: Int, speck: Speck) -> Int {
  if speck.cell() == cell { speck.grade.bulk } else { 0 }
}

// Whether no speck has entered the tube, left it or changed its cell, though some may have been
// trapped or freed.
pub spec fn Bed.has_specks_as_in(self, earlier: Bed) -> Bool {
  @poured == earlier.poured
    and @through == earlier.through
    and @washed_out == earlier.washed_out
    and every enclosure: Enclosure { enclosure.count_in(self) == enclosure.count_in(earlier) }
}

pub spec fn Bed.has_layers_as_in(self, earlier: Bed) -> Bool {
  every cell in 0..grid.cell_count { @cells[cell].material == earlier.cells[cell].material }
}

// Whether no layer has lost any dirt. A crust in open water may have.
pub spec fn Bed.has_kept_dirt_of(self, earlier: Bed) -> Bool {
  every cell in 0..grid.cell_count {
    earlier.cells[cell].material == :water or @cells[cell].load >= earlier.cells[cell].load
  }
}

pub fn Bed.new(design: Design) -> Bed {
  // In a clean bed, only clay is blocked.
  claim every cell, material in design { (result.cells[cell].pore() == 0) == (material == :clay) }

  Bed { cells: design.map(material => Cell { material }) }
}

pub fn Bed.design(self) -> Design {
  claim every cell, material in result { material == @cells[cell].material }

  @cells.map(cell => cell.material)
}

// Adds a speck at the surface of the water.
pub fn Bed.pour(edit self, grade: Grade, x: specks.X, shape: u8 = 0) {
  claim @suspended == old @suspended + [Speck { grade, x, y: 0, shape }]
  claim identical(self, Bed { ..old self, suspended: @suspended, poured: @poured })

  // It fits the pores where it lands.
  claim @cells[x / units_per_cell].pore() >= grade.diameter

  @suspended.push(Speck { grade, x, y: 0, shape })
  @poured.add(grade)
}

// Whether a speck fits through this side of its cell. It has to fit the pores on both sides.
pub fn Bed.lets_through(self, speck: Speck, side: Side) -> Bool {
  spec width = speck.grade.diameter
  claim result
    == (@cells[speck.cell()].pore() >= width and match grid.neighbor(speck.cell(), side) {
      some(next) => @cells[next].pore() >= width
      none => side.dx == 0
    })

  if not @cells[speck.cell()].admits(speck.grade) { return false }
  next = grid.neighbor(speck.cell(), side) else return side == :up or side == :down
  @cells[next].admits(speck.grade)
}

pub type Move = moved | stopped | left_the_tube

// Moves a suspended speck, unless a pore or the glass stops it. If it leaves the tube, the last
// speck takes over its index.
pub fn Bed.slide(edit self, index: Size, side: Side, stride: Stride) -> Move {
  require index < @suspended.size
  spec before = (old @suspended)[index]
  spec width = before.grade.diameter

  // A speck never passes a pore that's smaller than itself.
  claim if result == :moved and @suspended[index].cell() != before.cell() {
    grid.neighbor(before.cell(), side) == @suspended[index].cell()
      and @cells[before.cell()].pore() >= width
      and @cells[@suspended[index].cell()].pore() >= width
  }

  claim are_kept(@cells, old self, self)
  claim if result == :left_the_tube {
    grid.neighbor(before.cell(), side) is none and @cells[before.cell()].pore() >= width
  }

  // Nothing stops a speck that fits, and no other speck is moved.
  claim match result {
    :stopped => not @lets_through(before, side) and identical(self, old self)
    :moved => @suspended.size == old @suspended.size
      and @suspended[index].x == before.x + side.dx * stride
      and @suspended[index].y == before.y + side.dy * stride
    :left_the_tube => @suspended.size == old @suspended.size - 1
      and (index == @suspended.size or @suspended[index] == (old @suspended)[@suspended.size])
  }

  claim every other in 0..@suspended.size {
    other == index or @suspended[other] == (old @suspended)[other]
  }

  claim identical(@cells, old @cells) and identical(@trapped, old @trapped)
  claim @poured == old @poured

  // Nothing reaches the beaker but from the bottom row.
  claim @through == old @through or grid.row_of(before.cell()) == grid.rows - 1

  // A speck that leaves at the bottom is through, and one that leaves at the top is washed out.
  spec new_y = before.y + side.dy * stride
  claim (result == :left_the_tube)
    == (@lets_through(before, side) and not 0 <= new_y < grid.rows * units_per_cell)
  claim every grade: Grade {
    spec count = if result == :left_the_tube and grade == before.grade { 1 } else { 0 }
    @through.get(grade) == old @through.get(grade) + (if side == :down { count } else { 0 })
      and @washed_out.get(grade)
        == old @washed_out.get(grade) + (if side == :up { count } else { 0 })
  }

  speck = @suspended[index]
  (x, y) = (speck.x + side.dx * stride, speck.y + side.dy * stride)
  if stride > speck.gap_to(side) and not @lets_through(speck, side) { return :stopped }

  if 0 <= y < grid.rows * units_per_cell {
    @suspended[index] = Speck { ..speck, x, y }
    return :moved
  }

  _ = @suspended.swap_remove(index)
  if side == :down { @through.add(speck.grade) } else { @washed_out.add(speck.grade) }
  :left_the_tube
}

// Traps a suspended speck where it is. The last one takes over its index.
pub fn Bed.trap(edit self, index: Size) {
  require index < @suspended.size
  proved require grid.row_of(@suspended[index].cell()) > 0
  claim @trapped == old @trapped + [(old @suspended)[index]]
  claim @has_specks_as_in(old self)
  claim is_permutation(@suspended + @trapped, old @suspended + old @trapped)

  speck = @suspended.swap_remove(index)
  @cells[speck.cell()].load += speck.grade.bulk
  @trapped.push(speck)
}

// Frees a trapped speck where it is. The last one takes over its index.
pub fn Bed.lift(edit self, index: Size) {
  require index < @trapped.size
  claim @suspended == old @suspended + [(old @trapped)[index]]
  claim @has_specks_as_in(old self)
  claim is_permutation(@suspended + @trapped, old @suspended + old @trapped)

  speck = @trapped.swap_remove(index)
  @cells[speck.cell()].load -= speck.grade.bulk
  @suspended.push(speck)
}

// Replaces a cell's material. Its dirt stays, and narrows the new pores.
pub fn Bed.paint(edit self, cell: CellId, material: Material) {
  proved require grid.row_of(cell) > 0 or material == :water
  claim identical(self, Bed { ..old self, cells: @cells })
  claim every other, before in old @cells {
    @cells[other] == if other == cell { Cell { ..before, material } } else { before }
  }

  @cells[cell].material = material
}
