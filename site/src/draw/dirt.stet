// The specks. Each one in the tube is drawn where the rules say that it is.
import math { tau }
import shading { Quad, Rgb, Rgba, Vec2, saturate, sin, smoothstep, srgb, vec2 }
import ../rules/specks { Grade, Speck }
import ./layout
import ./shapes { Pen }

// style.css has these three colors too.
pub const amber = srgb(0xffb830)
pub const coral = srgb(0xff5252)
pub const violet = srgb(0xb583ff)

pub table color_of(grade: Grade) -> Rgb {
  :coarse => amber
  :medium => coral
  :fine   => violet
}

// In cells. Specks are drawn far larger than life, or nobody could see them.
pub table radius_of(grade: Grade) -> F32 {
  :coarse => 0.21
  :medium => 0.13
  :fine   => 0.075
}

pub data Dot { at: Vec2, grade: Grade, luck: F32 }

pub fn Dot.of(speck: Speck) -> Dot {
  Dot { at: layout.place_of(speck), grade: speck.grade, luck: F32(speck.shape) / 255 }
}

pub fn Dot.quad(self, pen: Pen) -> Quad { Quad.square(@at, radius_of(@grade) * 1.6 + pen.pixel) }

// A suspended speck tumbles and shines, while a trapped one lies still in a little shadow. The
// color is premultiplied.
pub fn Dot.color_at(self, at: Vec2, pen: Pen, is_suspended: Bool) -> Rgba {
  offset = at - @at
  spin = if is_suspended { pen.time * (@luck - 0.5) * 5 } else { 0 }
  angle = offset.y.atan2(offset.x + 0.0001) + @luck * tau + spin
  radius = radius_of(@grade) * (1 + 0.11 * sin(angle * 3) + 0.1 * sin(angle * 2 + @luck * 40))
  cover = pen.inside(offset.length() - radius)
  light = saturate(0.6 + offset.dot(vec2(-0.3, -0.45)) / radius)
  brightness = if is_suspended {
    0.8 + light * 0.6
  } else {
    (0.4 + light * 0.6) * (0.7 + @luck * 0.3)
  }

  shadow = smoothstep(radius * 1.45, radius, offset.length()) * 0.5
  (color_of(@grade) * (brightness * cover)).with_alpha(max(cover, shadow))
}
