// Ways to see what's going on inside a filter.
import icons { Icon }
import ../draw/lens { Lens }
import ../rules/grid
import ../rules/lab { Lab }
import ../rules/pores { Cell }
import ../rules/specks { Grade }
import ./painting

pub var is_magnifying = false
pub var is_xray = false

pub live held_lens = if @is_magnifying and painting.spot is some(spot) {
  some(Lens { stand: spot.stand, at: spot.at })
} else {
  none
}

pub fn put_lens_down() { @is_magnifying = false }

// Describes the cell that's under the lens.
pub fn caption_for(lab: Lab) -> Text? {
  if not @is_magnifying { return none }
  spot = try painting.spot
  cell = grid.cell_at(try grid.Column.of(spot.place.column), try grid.Row.of(spot.place.row))
  describe(lab.filter(spot.stand).bed.cells[cell])
}

fn describe(cell: Cell) -> Text {
  if cell.is_empty() { return "Open water" }
  name = if cell.material == :water { "Crust" } else { cell.material.label }
  widest = Grade.all.first_where(grade => cell.admits(grade))
    else return "{name}, blocked. No water gets through."
  "{name}, {cell.load}% full. Its pores are {cell.pore()} µm, and {widest.name} specks ({widest.diameter} µm) still fit."
}

test describe {
  Cell { material: :water }           => "Open water"
  Cell { material: :water, load: 99 } => "Crust, blocked. No water gets through."
  Cell { material: :grit, load: 50 }  => "Grit, 50% full. Its pores are 250 µm, and medium specks (120 µm) still fit."
}

pub view Instruments() {
  <section>
    <h2>"See inside"</h2>
    <div class="controls instruments">
      <button aria-pressed={@is_magnifying} on.click={@is_magnifying = not @is_magnifying}>
        <Icon name={icons.search}/>"Magnifier"
      </button>
      <button aria-pressed={@is_xray} on.click={@is_xray = not @is_xray}>
        <Icon name={icons.scan}/>"X-ray"
      </button>
    </div>
    <p class="hint legend">
      for grade in Grade.all {
        <span class="speck {grade.name}">"{grade.diameter} µm"</span>
      }
    </p>
    if @is_xray {
      <ul class="hint key looks" aria-label="Key to the X-ray">
        <li><span class="look blocked"></span>"Blocked by dirt"</li>
        <li><span class="look clay"></span>"Clay"</li>
        <li><span class="look open"></span>"Open water"</li>
        for grade in Grade.all {
          <li><span class="look pores {grade.name}"></span>"{grade.label} specks fit"</li>
        }
      </ul>
      <p class="hint">
        "Colors show the widest speck that fits, and dim as it gets tight. Lines follow the water."
      </p>
    } else {
      <ul class="hint key looks" aria-label="Key to the picture">
        <li><span class="look sludge"></span>"Blocked by dirt"</li>
      </ul>
    }
  </section>
}
