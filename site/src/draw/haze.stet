// The cloudiness of the water. Suspended specks stain it, and the flow draws the stain out into
// wisps, which fade. It's only for the eye, and the rules know nothing of it.
import gpu { Buffer }
import graphics { Frame, Grid, Texture }
import shading { Camera2d, Quad, Rgb, Rgba, Vec2, exp, rgb, smoothstep }
import ../rules/grid
import ./dirt { Dot }
import ./layout { tube }
import ./probes { Probe }

const pixels_per_cell = 10
const fading_seconds: F32 = 0.55
const silt = rgb(0.26, 0.13, 0.02)

// Moves the last frame's haze on. Each filter has its own `key`.
pub fn advance(
  edit frame: Frame,
  key: Size,
  cells: Grid<Probe>,
  suspended: Buffer<Dot>,
  seconds: F32,
  is_new_trial: Bool,
) -> Texture {
  (width, height) = (grid.columns * pixels_per_cell, grid.rows * pixels_per_cell)
  kept: F32 = if is_new_trial { 0 } else { exp(-seconds / fading_seconds) }
  frame.render_to_persistent_texture(key, width, height, (edit pass, before) => {
    pass.camera = Camera2d { top_left: tube.corner(), size: tube.size() }
    pass.fill_with_alpha(:replace, pixel => {
      // The stain lags behind its specks, and so trails from them.
      moved = probes.blended(cells, pixel.position_2d()).velocity * (seconds * 0.55)
      before.sample(pixel.uv - moved / tube.size()) * kept
    })

    pass.draw_quads(
      suspended,
      :sum,
      dot => Quad.square(dot.at, 1.5),
      (pixel, dot) => {
        nearness = smoothstep(0.5, 0, (pixel.uv - 0.5).length()).powi(2)
        dirt.color_of(dot.grade).opaque()
          * (nearness * dirt.radius_of(dot.grade) * 2.4 * (1 - kept))
      },
    )
  })
}

// Thin haze is the brown of silt, and a thick plume takes the color of its specks. The color is
// premultiplied.
pub fn color_at(haze: Texture, at: Vec2) -> Rgba {
  stain = haze.sample(at / tube.size())
  specks = stain.rgb() / max(stain.a, 0.001)
  silt.mix(specks * 0.75, smoothstep(0.3, 2.2, stain.a) * 0.85).opaque()
    * (0.85 * (1 - exp(stain.a * -1.3)))
}

// Silt soaks up the blue light behind it. If the two were only mixed, the water would look gray.
pub fn over(water: Rgb, haze: Texture, at: Vec2) -> Rgb {
  cloud = color_at(haze, at)
  water * (1 - cloud.a).powi(3) + cloud.rgb() * 0.85
}
