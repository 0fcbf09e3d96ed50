// A map of the pores. Each cell takes the color of the widest speck that still fits through it.
import graphics { Grid }
import shading { Rgb, Vec2, fract, rgb, saturate }
import ../rules/pores { Material }
import ../rules/specks { Grade }
import ./dirt
import ./probes { Probe }
import ./shapes { Area, Pen }

const dark = rgb(0.002, 0.008, 0.018)
const tile = Area { left: 0.07, top: 0.07, right: 0.93, bottom: 0.93 }

pub fn color_at(cells: Grid<Probe>, at: Vec2, pen: Pen) -> Rgb {
  dark.mix(
    color_of_pore(probes.in_cell(cells, at).pore),
    pen.inside(tile.distance(at.map(fract), 0.2)),
  )
}

fn color_of_pore(pore: F32) -> Rgb {
  if pore == 0 or pore >= F32(Material.water.clean_pore) { return dark }
  widest: Grade = if fits(:coarse, pore) {
    :coarse
  } else if fits(:medium, pore) {
    :medium
  } else {
    :fine
  }

  // A cell dims as the fit gets tighter.
  slack = saturate((pore / F32(widest.diameter) - 1) / 2)
  dirt.color_of(widest) * (0.1 + slack * 0.35)
}

fn fits(grade: Grade, pore: F32) -> Bool { F32(grade.diameter) <= pore }
