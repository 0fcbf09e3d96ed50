// Water outside the tube. The rules only count its specks, so these are scattered in proportion.
import shading { Rgb, Vec2, Vec3, direction, fract, noise, rgb, saturate, sqrt, vec2, vec3 }
import ../rules/specks { Grade }
import ../rules/water { Water }
import ./dirt
import ./shapes { Pen, luck_at }

// How many coarse, medium and fine specks there are, as shares of what the tank's mud has.
pub data Murk { shares: Vec3 }

pub const mud = Murk { shares: vec3(1, 1, 1) }
pub const clean = Murk { shares: Vec3.zero() }

pub fn Murk.of(water: Water) -> Murk {
  specks = vec3(F32(water.specks.coarse), F32(water.specks.medium), F32(water.specks.fine))
  Murk { shares: specks / vec3(1, 3, 6) / F32(max(water.ml(), 1)) }
}

pub fn Murk.tint(self) -> Rgb {
  cloudy = rgb(0.02, 0.26, 0.46).mix(rgb(0.14, 0.08, 0.2), sqrt(saturate(@shares.z * 1.5 - 0.15)))
  cloudy.mix(rgb(0.17, 0.075, 0.04), saturate(@shares.x + @shares.y))
}

pub fn Murk.color_at(self, at: Vec2, pen: Pen) -> Rgb {
  var color = @tint() * (0.7 + noise(at * 0.4 + vec2(0, pen.time * 0.3)) * 0.5)
  color = color.mix(dirt.violet, scattered(at, :fine, 0.9, @shares.z, pen))
  color = color.mix(dirt.coral, scattered(at + 50, :medium, 1.3, @shares.y, pen))
  color.mix(dirt.amber, scattered(at + 90, :coarse, 2.2, @shares.x, pen))
}

// Each square of this spacing may have one speck, which wanders inside it.
fn scattered(at: Vec2, grade: Grade, spacing: F32, share: F32, pen: Pen) -> F32 {
  squares = (at.rotate(direction(spacing)) + vec2(pen.time * 0.25, 0)) / spacing
  luck = luck_at(squares)
  if luck.z >= share { return 0 }
  center = luck.xy() * 0.5 + 0.25 + direction(pen.time * (luck.x * 4 - 2) + luck.y * 50) * 0.12
  pen.inside((squares.map(fract) - center).length() * spacing - dirt.radius_of(grade)) * 0.85
}
