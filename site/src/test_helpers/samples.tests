// Designs for the tests to use. Bed rows count from 0 at the top of the bed.
import ../rules/bed { Design }
import ../rules/codes { NamedDesign }
import ../rules/grid
import ../rules/pores { Material }

pub fn bed_of(material_at: fn(Int, Int) -> Material) -> Design {
  var design = List.filled(grid.cell_count, Material.water)
  for cell in 12 * 24..36 * 24 { design[cell] = material_at(cell % 24, cell / 24 - 12) }
  design
}

pub fn all_of(material: Material) -> Design { bed_of((_, _) => material) }

pub fn three_layers() -> Design {
  bed_of((_, row) => if row < 8 { :gravel } else if row < 16 { :sand } else { :cloth })
}

pub fn two_layers() -> Design {
  bed_of((_, row) => if row < 8 { :gravel } else { :cloth })
}

pub fn code_of(name: Str, design: Design) -> Text { codes.write(NamedDesign { name, design }) }

// A bed of one material, with clay at the columns and bed rows that are chosen.
pub fn with_clay(material: Material, is_clay: fn(Int, Int) -> Bool) -> Design {
  bed_of((column, row) => if is_clay(column, row) { :clay } else { material })
}

pub fn is_maze_wall(column: Int, row: Int) -> Bool {
  (row % 4 == 1 and column != 0) or (row % 4 == 3 and column != 23)
}

pub fn maze_of(material: Material) -> Design { with_clay(material, is_maze_wall) }

pub fn sealed_sand() -> Design { with_clay(:sand, (_, row) => row == 10) }

// Clay seals each of these, so it's scored at once, with 0 / 0.
pub fn sealed(number: Int) -> Design {
  with_clay(:sand, (column, row) => row == 23 or row * 24 + column == number)
}
