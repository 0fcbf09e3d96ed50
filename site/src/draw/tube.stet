// The glass tube, and the clean water in it.
import shading { Rgb, Rgba, Vec2, abs, exp, noise, rgb, smoothstep, transparent, vec2, white }
import ./layout { tube }
import ./shapes { Area, Pen, coat }

pub const glass = rgb(0.5, 0.75, 0.85)

// Light comes down through the surface in slow beams, and fades with depth.
pub fn water(at: Vec2, pen: Pen) -> Rgb {
  slant = at.x - at.y * 0.22
  beams = noise(vec2(slant * 0.5, pen.time * 0.4)) * noise(vec2(slant * 1.3 + 9, pen.time * 0.6))
  daylight = exp(at.y * -0.13)
  rgb(0.003, 0.018, 0.04) + rgb(0.006, 0.07, 0.13) * (daylight * (0.7 + beams * 1.2))
}

// The walls at each side, and the sheen on the front.
pub fn walls(at: Vec2, pen: Pen) -> Rgba {
  outside = Area { left: -0.45, top: -1.3, right: tube.right + 0.45, bottom: tube.bottom + 0.2 }
  from_middle = abs(at.x - tube.center().x) - tube.size().x / 2
  sheen = exp((at.x - 1.5).powi(2) * -2.5) * 0.035 + exp((at.x - 22.9).powi(2) * -12) * 0.02
  wall = pen.inside(-from_middle) * (0.12 + smoothstep(0.1, 0.24, abs(from_middle - 0.2)) * 0.35)
  rounded = coat(transparent, rgb(0, 0.005, 0.01), smoothstep(-1.6, 0, from_middle) * 0.35)
  coat(coat(rounded, white, sheen), glass, wall + pen.inside(at.y + 1.15) * 0.3)
    * pen.inside(outside.distance(at, 0.2))
}
