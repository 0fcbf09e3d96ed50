// A small picture of a design's layers.
import ../rules/bed { Design }
import ../rules/grid
import ../rules/pores { Material }

pub view Thumbnail(design: Design, name: Str) {
  <svg
    class="thumbnail"
    viewBox="0 {grid.first_bed_row} {grid.columns} {grid.rows - grid.first_bed_row}"
    role="img"
    aria-label="Layers of {name}"
  >
    for material in Material.all {
      <path class="of-{material.name}" d={outline_of(design, material)}/>
    }
  </svg>
}

// A rectangle for each run of this material along a row of the bed.
fn outline_of(design: Design, material: Material) -> Text {
  var outline = ""
  for row in grid.first_bed_row..grid.rows {
    var run = 0
    for column in 0..=grid.columns {
      if column < grid.columns and design[grid.cell_at(column, row)] == material {
        run += 1
      } else if run > 0 {
        outline.add("M{column - run} {row}h{run}v1h-{run}z")
        run = 0
      }
    }
  }

  outline
}
