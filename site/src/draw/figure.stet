// The picture of one filter, from the back of the room to the front of the glass.
import gpu { Buffer }
import graphics { Frame, Grid, RenderPass, Texture }
import shading { clamp }
import ../rules/bed { Design }
import ../rules/filter { Filter }
import ./currents
import ./dirt { Dot }
import ./glassware { Glassware }
import ./grains { Grain }
import ./haze
import ./layout
import ./probes { Probe }
import ./room
import ./shapes { Pen, shade_area }
import ./tube
import ./xray

// What the GPU has been told about a filter. `is_new_trial` lasts for one frame.
pub type Figure {
  design: Design,
  grains: Buffer<Grain>,
  trapped: Buffer<Dot>,
  suspended: Buffer<Dot>,
  glassware: Glassware,
  cells: Grid<Probe>,
  swing: F32 = 1,
  traveled: F32 = 0,
  poured: Int = 0,
  is_new_trial: Bool = false,
}

pub fn Figure.new(filter: Filter) -> Figure {
  design = filter.bed.design()
  Figure {
    grains: Buffer.of(grains.of_design(design)),
    design,
    trapped: Buffer.of(filter.bed.trapped.map(Dot.of)),
    suspended: Buffer.of(filter.bed.suspended.map(Dot.of)),
    glassware: Glassware.of(filter, 1),
    cells: probes.measure(filter),
  }
}

pub fn Figure.update(edit self, filter: Filter, seconds: F32) {
  @is_new_trial = filter.bed.poured.total() < @poured
  @poured = filter.bed.poured.total()
  if filter.bed.design() != @design {
    @design = filter.bed.design()
    @grains = Buffer.of(grains.of_design(@design))
  }

  @trapped = Buffer.of(filter.bed.trapped.map(Dot.of))
  @suspended = Buffer.of(filter.bed.suspended.map(Dot.of))

  // The spout finishes its swing even while the lab is paused.
  swing_speed: F32 = if filter.beakers.last_verdict == :clear { -8 } else { 8 }
  @swing = if @is_new_trial { 1 } else { clamp(@swing + swing_speed * max(seconds, 0.01), -1, 1) }
  @glassware = Glassware.of(filter, @swing)
  @cells = probes.measure(filter)
  @traveled =
    (@traveled + F32(filter.flow.downward_speed()) * seconds).floor_mod(currents.pulse_spacing)
}

pub fn Figure.advance_haze(self, edit frame: Frame, key: Size, seconds: F32) -> Texture {
  haze.advance(edit frame, key, @cells, @suspended, seconds, @is_new_trial)
}

// `offset` is how far along the bench the filter stands.
pub fn Figure.draw(self, edit pass: RenderPass, stain: Texture, offset: F32, pen: Pen) {
  pass.fill(pixel => room.backdrop(pixel.position_2d(), offset, pen))
  if pen.is_xray { @draw_pores(edit pass, pen) } else { @draw_contents(edit pass, stain, pen) }
  shade_area(edit pass, layout.tube.grown(1.5), at => tube.walls(at, pen))
  shade_area(edit pass, glassware.upper_area, at => @glassware.upper(at, pen))
  shade_area(edit pass, glassware.lower_area, at => @glassware.lower(at, pen))
}

fn Figure.draw_contents(self, edit pass: RenderPass, stain: Texture, pen: Pen) {
  shade_area(edit pass, layout.tube, at => haze.over(tube.water(at, pen), stain, at).opaque())

  pass.draw_quads(
    @grains,
    :alpha,
    grain => grain.quad(),
    (pixel, grain) => grain.color_at(pixel.position_2d(), pen),
  )
  draw_dots(edit pass, @trapped, pen, is_suspended: false)
  shade_area(edit pass, layout.tube, at => {
    lines = currents.streamlines(@cells, at, @traveled, pen) * 0.3
    lines + currents.blockage(@cells, at, pen) + haze.color_at(stain, at) * 0.15
  })

  draw_dots(edit pass, @suspended, pen, is_suspended: true)
}

fn Figure.draw_pores(self, edit pass: RenderPass, pen: Pen) {
  shade_area(edit pass, layout.tube, at => {
    lines = currents.streamlines(@cells, at, @traveled, pen)
    xray.color_at(@cells, at, pen).opaque() * (1 - lines.a) + lines * 1.3
  })
}

fn draw_dots(edit pass: RenderPass, dots: Buffer<Dot>, pen: Pen, is_suspended: Bool) {
  pass.draw_quads(
    dots,
    :premultiplied,
    dot => dot.quad(pen),
    (pixel, dot) => dot.color_at(pixel.position_2d(), pen, is_suspended),
  )
}
