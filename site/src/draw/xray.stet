// A map of the pores. Each cell takes the color of the widest speck that still fits through it,
// unless it's open water, clay or blocked by dirt.
import graphics { Grid }
import shading { Rgb, Vec2, abs, black, fract, rgb, saturate, srgb, white }
import ../rules/pores { Material }
import ../rules/specks { Grade }
import ./dirt
import ./probes { Probe }
import ./shapes { Area, Pen }

// The key in style.css has these colors too.
const dark = rgb(0.002, 0.008, 0.018)
const gray = srgb(0x747474)

const tile = Area { left: 0.07, top: 0.07, right: 0.93, bottom: 0.93 }

pub fn color_at(cells: Grid<Probe>, at: Vec2, pen: Pen) -> Rgb {
  (cell, within) = (probes.in_cell(cells, at), at.map(fract))
  if cell.plugged > 0 { return crossed_out(within, pen) }
  if cell.pore == 0 { return gray }
  dark.mix(color_of_pore(cell.pore), pen.inside(tile.distance(within, 0.2)))
}

// Nothing else is as bright, and these have no gaps between them, so a seal reads as one wall.
fn crossed_out(within: Vec2, pen: Pen) -> Rgb {
  (across, down) = (abs(within.x - 0.5), abs(within.y - 0.5))
  from_cross = max(abs(across - down) * 0.71 - 0.1, (across + down) * 0.71 - 0.42)
  white.mix(black, pen.inside(from_cross))
}

fn color_of_pore(pore: F32) -> Rgb {
  if pore >= F32(Material.water.clean_pore) { return dark }
  widest: Grade = if fits(:coarse, pore) {
    :coarse
  } else if fits(:medium, pore) {
    :medium
  } else {
    :fine
  }

  // A cell dims as the fit gets tighter.
  slack = saturate((pore / F32(widest.diameter) - 1) / 2)
  dirt.color_of(widest) * (0.1 + slack * 0.35)
}

fn fits(grade: Grade, pore: F32) -> Bool { F32(grade.diameter) <= pore }
