// Shaders cut their shapes out by distance, which is negative inside a shape.
import gpu
import graphics { RenderPass }
import shading { Quad, Rgb, Rgba, Vec2, Vec3, floor, random, saturate, smoothstep, vec2, vec3 }

pub data Area { left: F32, top: F32, right: F32, bottom: F32 }

pub fn Area.corner(self) -> Vec2 { vec2(@left, @top) }
pub fn Area.size(self) -> Vec2 { vec2(@right - @left, @bottom - @top) }
pub fn Area.center(self) -> Vec2 { @corner() + @size() / 2 }

pub fn Area.grown(self, margin: F32) -> Area {
  Area {
    left: @left - margin,
    top: @top - margin,
    right: @right + margin,
    bottom: @bottom + margin,
  }
}

pub fn Area.distance(self, at: Vec2, rounding: F32) -> F32 {
  beyond = (at - @center()).abs() - @size() / 2 + rounding
  beyond.max(Vec2.zero()).length() + min(max(beyond.x, beyond.y), 0) - rounding
}

pub fn distance_to_line(at: Vec2, from: Vec2, to: Vec2) -> F32 {
  along = saturate((at - from).dot(to - from) / (to - from).length_squared())
  (at - from.mix(to, along)).length()
}

// What every shader needs to know: the seconds that have passed, a pixel's size in cells, and
// whether to show the pores in place of the grains.
pub data Pen { time: F32, pixel: F32, is_xray: Bool }

// How much of a pixel a shape covers.
pub fn Pen.inside(self, distance: F32) -> F32 { smoothstep(@pixel * 0.7, @pixel * -0.7, distance) }

// Lays a color over a premultiplied one.
pub fn coat(below: Rgba, color: Rgb, alpha: F32) -> Rgba {
  below.mix(color.opaque(), saturate(alpha))
}

// Colors just one area. The shader is given a place, and returns a premultiplied color.
pub inline fn shade_area(edit pass: RenderPass, area: Area, color: pure fn(Vec2) -> Rgba) {
  pass.draw_quads(
    gpu.Buffer.of([area]),
    :premultiplied,
    it => Quad.rectangle(it.center(), it.size(), 0),
    (pixel, _) => color(pixel.position_2d()),
  )
}

// Three numbers from 0.0 to 1.0, which are always the same for the same seed.
pub fn luck_of(seed: u32) -> Vec3 {
  vec3(random(seed *% 3), random(seed *% 3 +% 1), random(seed *% 3 +% 2))
}

// The same, for the unit square that a place is in.
pub fn luck_at(at: Vec2) -> Vec3 {
  column = u32(floor(at.x + 30_000).to_int_clamped(0, 60_000))
  row = u32(floor(at.y + 30_000).to_int_clamped(0, 60_000))
  luck_of(row *% 7919 +% column)
}
