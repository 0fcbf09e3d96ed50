// Designs to start from.
import ./bed { Design }
import ./grid
import ./pores { Material }

pub table Preset | label: Str {
  graded         | "Coarse to fine"
  upside_down    | "Fine to coarse"
  zigzag         | "Zigzag"
  pleated        | "Pleated cloth"
  all_sand       | "All sand"
  all_gravel     | "All gravel"
  empty          | "Empty tube"
}

pub fn Preset.design(self) -> Design {
  List.filled_by(grid.cell_count, cell => {
    depth = grid.row_of(cell) - grid.first_bed_row
    if depth < 0 { :water } else { @material_at(grid.column_of(cell), depth) }
  })
}

// Returns none for a design that someone has painted.
pub fn preset_of(design: Design) -> Preset? {
  claim if result is some(preset) { preset.design() == design }

  for preset in Preset.all {
    if preset.design() == design { return preset }
  }

  none
}

// `depth` counts rows from the top of the bed.
fn Preset.material_at(self, column: Int, depth: Int) -> Material {
  match self {
    :graded => graded_layer(depth)
    :upside_down => graded_layer(grid.rows - grid.first_bed_row - 1 - depth)
    :zigzag => zigzag(column, depth)
    :pleated => pleated(column, depth)
    :all_sand => :sand
    :all_gravel => :gravel
    :empty => :water
  }
}

table graded_layer(depth: Int) -> Material {
  0..=6   => :gravel
  7..=11  => :grit
  12..=16 => :sand
  17..=20 => :charcoal
  else    => :cloth
}

// Shelves of clay send the water the long way round.
table zigzag(column: Int, depth: Int) -> Material {
  0..=13  | 5 or 17 => :clay
  10..=23 | 11      => :clay
  _       | 0..=7   => :gravel
  _       | 8..=13  => :grit
  _       | 14..=18 => :sand
  _       | 19..=21 => :charcoal
  _       | _       => :cloth
}

// Folding a cloth gives it more surface to seal.
fn pleated(column: Int, depth: Int) -> Material {
  fold = 21 - (2 * (column % 12) - 11).abs()
  if depth < 5 {
    :gravel
  } else if depth < fold - 2 {
    :grit
  } else if depth <= fold + 2 {
    :cloth
  } else {
    :gravel
  }
}
