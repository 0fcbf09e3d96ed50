// Shows where the water goes, and where it can't.
import graphics { Grid }
import shading {
  Rgba, Vec2, abs, floor, fract, noise, rgb, saturate, smoothstep, transparent, vec2,
}
import ./probes { Probe }
import ./shapes { Pen, coat, luck_at }

const line_count = 16
pub const pulse_spacing: F32 = 7

// The same share of the water flows between each streamline and the next, so they crowd together
// where it's diverted. Pulses run along them, and have gone `traveled` cells down so far.
pub fn streamlines(cells: Grid<Probe>, at: Vec2, traveled: F32, pen: Pen) -> Rgba {
  here = lines_to_the_left(cells, at)
  slope = vec2(
    lines_to_the_left(cells, at + vec2(0.02, 0)) - here,
    lines_to_the_left(cells, at + vec2(0, 0.02)) - here,
  ) / 0.02
  if slope.length() < 0.02 { return transparent }

  pulse = fract((at.y - traveled) / pulse_spacing + luck_at(vec2(floor(here), 0)).x)
  glow = smoothstep(0.5, 0, abs(pulse - 0.5)).powi(3)
  is_moving = saturate(probes.in_cell(cells, at).velocity.length() * 3)
  cover = pen.inside(abs(fract(here) - 0.5) / slope.length() - 0.035 - glow * 0.04)
  coat(transparent, rgb(0.35, 0.85, 1), cover * is_moving * (0.2 + glow * 0.8))
}

fn lines_to_the_left(cells: Grid<Probe>, at: Vec2) -> F32 {
  probes.blended(cells, at + vec2(-0.5, 0.5)).passing * saturate(at.x) * line_count
}

// Cells that dirt has blocked turn to a dark sludge, with a wet edge.
pub fn blockage(cells: Grid<Probe>, at: Vec2, pen: Pen) -> Rgba {
  edge = 0.4 - probes.blended(cells, at).plugged + (noise(at * 3) - 0.5) * 0.12
  if edge > 0.2 { return transparent }
  sludge = rgb(0.012, 0.004, 0.003).mix(rgb(0.22, 0.1, 0.05), smoothstep(-0.12, 0, edge))
  coat(transparent, sludge, pen.inside(edge) * 0.92)
}
