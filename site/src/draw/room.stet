// The classroom behind the filters: a chalkboard, the bench, and the stand that holds each tube.
import shading { Rgb, Vec2, abs, exp, noise, rgb, smoothstep, vec2 }
import ./layout { bench_top, tube }
import ./shapes { Area, Pen }

const slate = rgb(0.008, 0.02, 0.022)
const steel = rgb(0.2, 0.25, 0.28)
const rod_x: F32 = -2.3

// `offset` is how far along the bench this filter stands, so that the textures join up.
pub fn backdrop(at: Vec2, offset: F32, pen: Pen) -> Rgb {
  in_room = at + vec2(offset, 0)
  wall = with_stand(chalkboard(in_room) + glow(at), at, pen)
  wall.mix(bench(in_room), pen.inside(bench_top - at.y))
}

fn chalkboard(at: Vec2) -> Rgb {
  sweep = noise(at * 0.05) * 5
  smears = noise(vec2(at.x * 0.07, at.y * 0.5 + sweep * 2)) * noise(at * 0.09 + 7)
  slate * (0.75 + smears * 0.8 + noise(at * 5) * 0.1)
}

// A lamp shines through each tube, and some of its light spills onto the board.
fn glow(at: Vec2) -> Rgb {
  rgb(0.008, 0.035, 0.05) * smoothstep(4.5, 0, tube.distance(at, 2)).powi(2)
}

fn bench(at: Vec2) -> Rgb {
  depth = at.y - bench_top
  grain = noise(vec2(at.x * 0.08, at.y * 4 + noise(at * 0.15) * 3))
  rgb(0.11, 0.05, 0.02) * (0.55 + grain * 0.45 + 1.6 * exp(abs(depth) * -5))
}

fn with_stand(wall: Rgb, at: Vec2, pen: Pen) -> Rgb {
  rod = Area { left: rod_x - 0.28, top: -7, right: rod_x + 0.28, bottom: bench_top }
  foot = Area { left: rod_x - 1.7, top: bench_top - 0.7, right: rod_x + 2, bottom: bench_top + 1 }
  var color = wall.mix(polished((at.x - rod_x) / 0.28), pen.inside(rod.distance(at, 0.25)))
  color = color.mix(polished(at.y - foot.top - 0.4) * 0.5, pen.inside(foot.distance(at, 0.4)))
  for y in [F32(-5), 6, 31] {
    arm = Area { left: rod_x, top: y - 0.2, right: 0.2, bottom: y + 0.2 }
    boss = Area { left: rod_x - 0.6, top: y - 0.6, right: rod_x + 0.6, bottom: y + 0.6 }
    color = color.mix(polished((at.y - y) / 0.2), pen.inside(arm.distance(at, 0)))
    color = color.mix(polished((at.y - y) / 0.6) * 0.5, pen.inside(boss.distance(at, 0.2)))
  }

  color
}

// `across` runs from -1.0 to 1.0 over a round bar.
pub fn polished(across: F32) -> Rgb { steel * (0.2 + exp((across + 0.3).powi(2) * -4)) }
