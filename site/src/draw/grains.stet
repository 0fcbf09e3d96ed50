// The stones, sand, charcoal, cloth and clay that a bed is made of.
import math { tau }
import shading {
  Quad, Rgb, Rgba, Vec2, Vec3, abs, cos, direction, floor, fract, modulo, noise, rgb, saturate, sin,
  smoothstep, sqrt, vec2, vec3,
}
import ../rules/bed { Design }
import ../rules/grid { CellId }
import ../rules/pores { Material }
import ./layout
import ./shapes { Pen, luck_of }

type Form = pebble | shard | weave | slab

pub data Grain { form: Form, at: Vec2, radius: F32, color: Rgb, luck: Vec3 }

// A cell has `across` grains in each direction, whose colors run from `dull` to `bright`.
data Look { form: Form, across: Int, radius: F32, dull: Rgb, bright: Rgb }

fn look_of(material: Material) -> Look? {
  match material {
    :gravel => look(:pebble, 1, 0.76, rgb(0.07, 0.1, 0.14), rgb(0.24, 0.25, 0.26))
    :grit => look(:pebble, 1, 0.52, rgb(0.07, 0.13, 0.11), rgb(0.2, 0.27, 0.2))
    :sand => look(:pebble, 3, 0.18, rgb(0.25, 0.18, 0.08), rgb(0.55, 0.44, 0.24))
    :charcoal => look(:shard, 2, 0.3, rgb(0.008, 0.009, 0.012), rgb(0.035, 0.04, 0.05))
    :cloth => look(:weave, 1, 0.5, rgb(0.56, 0.58, 0.56), rgb(0.6, 0.61, 0.58))
    :clay => look(:slab, 1, 0.5, rgb(0.3, 0.1, 0.045), rgb(0.3, 0.1, 0.045))
    :water => none
  }
}

fn look(form: Form, across: Int, radius: F32, dull: Rgb, bright: Rgb) -> Look {
  Look { form, across, radius, dull, bright }
}

// A stone of gravel is much wider than a cell, so only every other cell has one.
fn Look.is_large(self) -> Bool { @radius > 0.7 }

fn Form.is_loose(self) -> Bool { self == :pebble or self == :shard }

// They're shuffled, so that they overlap as a heap does and not as roof tiles do.
pub fn of_design(design: Design) -> List<Grain> {
  var grains = List<Grain>()
  for cell, material in design {
    style = look_of(material) else continue
    is_odd = (grid.column_of(cell) + grid.row_of(cell)) % 2 == 1
    if not (style.is_large() and is_odd) { grains.append(in_cell(cell, style)) }
  }

  grains.sorted_by(grain => (not grain.form.is_loose(), grain.luck.x.bits() % 64))
}

fn in_cell(cell: CellId, style: Look) -> List<Grain> {
  looseness: F32 = if style.form.is_loose() { 1 } else { 0 }
  List.filled_by(style.across * style.across, k => {
    (luck, more_luck) = (luck_of(u32(cell * 18 + k)), luck_of(u32(cell * 18 + k + 9)))
    row = grid.row_of(cell) * style.across + k / style.across
    stagger = vec2(if style.is_large() { 0 } else { F32(row % 2) * 0.5 - 0.25 }, 0)
    nudge = (stagger + (more_luck.xy() - 0.5) * 0.45) * looseness
    slot = vec2(F32(k % style.across), F32(k / style.across)) + 0.5 + nudge
    Grain {
      form: style.form,
      at: layout.center_of(cell) - 0.5 + slot / F32(style.across),
      radius: style.radius * (1 + (more_luck.z - 0.5) * 0.4 * looseness),
      color: style.dull.mix(style.bright, luck.z),
      luck,
    }
  })
}

pub fn Grain.quad(self) -> Quad {
  Quad.square(@at, if @form.is_loose() { @radius * 1.45 } else { @radius })
}

pub fn Grain.color_at(self, at: Vec2, pen: Pen) -> Rgba? {
  if layout.tube.distance(at, 0) > 0 { return none }
  match @form {
    :pebble => @pebble(at, pen)
    :shard => @shard(at, pen)
    :weave => (@color * weave(at)).opaque()
    :slab => (@color * (0.7 + noise(at * vec2(0.7, 5)) * 0.4 + noise(at * 9) * 0.15)).opaque()
  }
}

fn Grain.pebble(self, at: Vec2, pen: Pen) -> Rgba {
  offset = (at - @at) / @radius
  angle = offset.y.atan2(offset.x + 0.0001)
  outline = 1 + 0.11 * sin(angle * 2 + @luck.x * tau) + 0.06 * sin(angle * 3 + @luck.y * tau)
  on_ball = offset / outline
  normal = Vec3.of(on_ball, sqrt(saturate(1 - on_ball.length_squared())))
  light = saturate(normal.dot(vec3(-0.4, -0.6, 0.69)))
  mottle = 0.85 + noise(at * 6) * 0.3
  lit = @color * ((0.25 + light * 0.85 + light.powi(24) * 0.5) * mottle)
  lit.with_alpha(pen.inside((on_ball.length() - 1) * @radius))
}

// A shard has five flat faces, each of which catches the light differently.
fn Grain.shard(self, at: Vec2, pen: Pen) -> Rgba {
  offset = at - @at
  face = floor(offset.y.atan2(offset.x + 0.0001) / tau * 5 - @luck.x + 0.5)
  facing = direction((face + @luck.x) * tau / 5)
  glint = saturate(facing.dot(vec2(-0.6, -0.8))).powi(3)
  (@color * (0.6 + glint * 2.2)).with_alpha(pen.inside(offset.dot(facing) - @radius * 0.9))
}

// Threads go over and under each other, three to a cell.
fn weave(at: Vec2) -> F32 {
  threads = at * 3
  within = threads.map(fract) - 0.5
  is_warp = modulo(floor(threads.x) + floor(threads.y), 2) < 0.5
  (across, along) = if is_warp { (within.x, within.y) } else { (within.y, within.x) }
  0.4 + 0.6 * smoothstep(0.55, 0.2, abs(across)) * cos(along * 1.6)
}
