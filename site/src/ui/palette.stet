// The materials and the brushes to paint with.
import icons { Icon }
import ../rules/brush { Shape }
import ../rules/pores { Material }
import ./painting
import ./session

table purpose(material: Material) -> Str {
  :gravel   => "900 µm, holds coarse specks"
  :grit     => "500 µm, holds coarse and medium"
  :sand     => "250 µm, stops every coarse speck"
  :charcoal => "140 µm, clings to fine specks"
  :cloth    => "80 µm, passes only fine specks"
  :clay     => "Solid, steers the water"
  :water    => "Erases, and breaks up a crust"
}

pub view Palette() {
  <section class="palette-panel">
    <h2>"Paint in any tube"</h2>
    <div class="materials" role="group" aria-label="Material">
      for material in Material.all {
        <button
          class="plain material"
          aria-label={material.label}
          aria-pressed={painting.material == material}
          on.click={painting.choose_material(material)}
        >
          <span class="swatch of-{material.name}"></span>
          <b>{material.label}</b>
          <small>{purpose(material)}</small>
        </button>
      }
    </div>
    <div class="controls">
      <div class="segmented" role="group" aria-label="Brush">
        for shape in Shape.all {
          <button aria-pressed={painting.shape == shape} on.click={painting.choose_shape(shape)}>
            {shape.label}
          </button>
        }
      </div>
      <button
        class="ghost icon"
        aria-label="Undo"
        data-tip="Undo"
        disabled={not session.can_undo}
        on.click={session.send(:undo)}
      >
        <Icon name={icons.undo_2}/>
      </button>
      <button
        class="ghost icon"
        aria-label="Redo"
        data-tip="Redo"
        disabled={not session.can_redo}
        on.click={session.send(:redo)}
      >
        <Icon name={icons.redo_2}/>
      </button>
    </div>
  </section>
}
