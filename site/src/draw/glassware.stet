// The tank above a tube, and the funnel and two beakers below it.
import shading {
  Rgba, Vec2, abs, exp, floor, fract, mix, noise, rgb, saturate, sin, smoothstep, sqrt, transparent,
  vec2, white,
}
import ../rules/filter { Filter, tank_ml }
import ../rules/water { Water, drops_per_ml }
import ./layout
import ./murk { Murk }
import ./room
import ./shapes { Area, Pen, coat, distance_to_line, luck_at }
import ./tube { glass }

// `level` runs from 0.0 to 1.0, which is a whole tankful.
data Vessel { area: Area, level: F32, murk: Murk }

// `pouring` runs from 0.0 to 1.0 with the flow. `swing` is -1.0 when the spout is over the clear
// beaker, and 1.0 over the cloudy one.
pub type Glassware {
  tank: Vessel,
  clear: Vessel,
  cloudy: Vessel,
  outflow: Murk,
  pouring: F32,
  swing: F32,
}

pub const upper_area = Area {
  left: 0,
  top: layout.whole.top,
  right: layout.tube.right,
  bottom: 0.5,
}

pub const lower_area = Area {
  left: -1,
  top: layout.tube.bottom - 0.1,
  right: layout.tube.right + 1,
  bottom: layout.bench_top,
}

const neck = vec2(12, 38.9)

pub fn Glassware.of(filter: Filter, swing: F32) -> Glassware {
  Glassware {
    tank: Vessel { area: layout.tank, level: level_of(filter.tank_drops), murk: murk.mud },
    clear: holding(layout.clear_beaker, filter.beakers.clear),
    cloudy: holding(layout.cloudy_beaker, filter.beakers.cloudy),
    outflow: Murk.of(filter.beakers.last_sample),
    pouring: if filter.flow.valve == :forward {
      saturate(F32(filter.ml_per_second()) / 28)
    } else {
      0
    },
    swing,
  }
}

fn level_of(drops: Int) -> F32 { F32(drops) / F32(tank_ml * drops_per_ml) }

fn holding(area: Area, water: Water) -> Vessel {
  Vessel { area, level: level_of(water.drops), murk: Murk.of(water) }
}

pub fn Glassware.upper(self, at: Vec2, pen: Pen) -> Rgba {
  rose = Area { ..layout.tank, top: layout.tank.bottom - 0.1, bottom: layout.tank.bottom + 0.4 }
  color = @tank.over(@surface(@rain(at, pen), at, pen), at, pen)
  coat(color, room.polished((at.y - rose.center().y) * 4), pen.inside(rose.distance(at, 0.2)))
}

// As the bed clogs, fewer and fewer drops fall from the tank.
fn Glassware.rain(self, at: Vec2, pen: Pen) -> Rgba {
  along = at.y * 0.6 - pen.time * 6 + luck_at(vec2(at.x, 0)).x * 9
  if at.y < layout.tank.bottom or at.y > 0 or not (1 < at.x < 23) { return transparent }
  if luck_at(vec2(at.x, along)).y >= @pouring { return transparent }
  width = 0.14 * sqrt(fract(along)) * smoothstep(1, 0.8, fract(along))
  coat(transparent, rgb(0.55, 0.3, 0.17), pen.inside(abs(fract(at.x) - 0.5) - width) * fract(along))
}

fn Glassware.surface(self, below: Rgba, at: Vec2, pen: Pen) -> Rgba {
  ripple = (noise(vec2(at.x * 1.4, pen.time * 5)) - 0.5) * 0.3 * sqrt(@pouring)
  coat(below, glass, pen.inside(abs(at.y - ripple) - 0.07) * 0.6)
}

pub fn Glassware.lower(self, at: Vec2, pen: Pen) -> Rgba {
  tip = neck + vec2(@swing * 2.8, 1.5)
  var color = @stream(at - tip, pen)
  color = @cloudy.over(@clear.over(color, at, pen), at, pen)
  color = @funnel(color, at, pen)
  from_spout = min(distance_to_line(at, neck, tip), (at - neck).length() - 0.35)
  coat(
    color,
    room.polished(from_spout * 2 - 0.3) * rgb(2.6, 1.5, 0.5),
    pen.inside(from_spout - 0.36),
  )
}

// A weak stream breaks up into drips.
fn Glassware.stream(self, from_tip: Vec2, pen: Pen) -> Rgba {
  if from_tip.y < 0 or @pouring < 0.002 { return transparent }
  fallen = sqrt(from_tip.y)
  beat = sin(fallen * 9 - pen.time * 22)
  off_center = from_tip.x - @swing * fallen * 0.9 * @pouring
  width = 0.08 + @pouring * 0.2 + beat * 0.025
  unbroken = smoothstep(-0.1, 0.1, beat - 0.9 + @pouring * 6)
  coat(transparent, @outflow.tint() * 1.8 + 0.08, pen.inside(abs(off_center) - width) * unbroken)
}

fn Glassware.funnel(self, below: Rgba, at: Vec2, pen: Pen) -> Rgba {
  from_middle = abs(at.x - neck.x)
  cone = max(at.y - mix(neck.y, layout.tube.bottom + 0.6, from_middle / 12.3), from_middle - 12.3)
  mesh = Area {
    left: -0.7,
    top: layout.tube.bottom - 0.05,
    right: layout.tube.right + 0.7,
    bottom: layout.tube.bottom + 0.5,
  }

  var color = coat(below, @outflow.color_at(at, pen), pen.inside(cone) * 0.85)
  color = coat(color, glass, pen.inside(abs(cone) - 0.08) * 0.55)
  holes = 0.6 + 0.4 * smoothstep(-0.3, 0.3, sin(at.x * 12))
  coat(
    color,
    room.polished((at.y - mesh.center().y) * 4) * holes,
    pen.inside(mesh.distance(at, 0.2)),
  )
}

fn Vessel.over(self, below: Rgba, at: Vec2, pen: Pen) -> Rgba {
  // The top is open, so only the bottom corners are rounded.
  wall = Area { ..@area, top: @area.top - 5 }.distance(at, 0.8)
  if wall > 0.3 or at.y < @area.top { return below }

  full_height = @area.size().y - 0.7
  height = @area.bottom - 0.15 - at.y
  depth = @level * full_height - height + sin(at.x * 1.7 + pen.time * 3) * 0.04
  within = pen.inside(wall)
  wet = if @level > 0 { within * pen.inside(-depth) } else { 0 }
  var color = coat(below, glass, within * 0.025)
  color = coat(color, @murk.color_at(at, pen) * (0.85 + exp(abs(depth) * -4) * 1.4), wet * 0.95)
  color = coat(color, white, @marks(at.x, height / full_height, pen) * 0.4)
  coat(
    color,
    glass,
    pen.inside(abs(wall + 0.08) - 0.08) * 0.55 + within * pen.inside(at.y - @area.top - 0.1) * 0.25,
  )
}

// There's a mark for every sixth of a tankful, and every other one is longer.
fn Vessel.marks(self, x: F32, level: F32, pen: Pen) -> F32 {
  mark = floor(level * 6 + 0.5)
  length = 1.5 - fract(mark / 2)
  if mark < 1 or mark > 6 or not (@area.right - length < x < @area.right - 0.4) { return 0 }
  pen.inside(abs(level * 6 - mark) - 0.03)
}
