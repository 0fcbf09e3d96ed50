// Where things are. Each filter is measured in cells from the top left of the water in its tube.
import shading { Camera2d, Vec2, vec2 }
import ../rules/grid { CellId }
import ../rules/specks { Speck, units_per_cell }
import ./shapes { Area }

pub const tube = Area { left: 0, top: 0, right: F32(grid.columns), bottom: F32(grid.rows) }
pub const tank = Area { left: 0.2, top: -7.6, right: 23.8, bottom: -3.2 }
pub const bench_top: F32 = 48.4
pub const clear_beaker = Area { left: 1.6, top: 41.2, right: 11.4, bottom: bench_top }
pub const cloudy_beaker = Area { left: 12.6, top: 41.2, right: 22.4, bottom: bench_top }

// All that has to be in view of one filter, from its tank to the bench.
pub const whole = Area { left: -4.5, top: -8.5, right: 29.5, bottom: 50.5 }

// Stands the filter at the bottom of a picture of this size, as large as will fit.
pub fn camera_for(picture: Vec2) -> Camera2d {
  size = picture * max(whole.size().x / picture.x, whole.size().y / picture.y)
  Camera2d { top_left: vec2(whole.center().x - size.x / 2, whole.bottom - size.y), size }
}

pub fn center_of(cell: CellId) -> Vec2 {
  vec2(F32(grid.column_of(cell)), F32(grid.row_of(cell))) + 0.5
}

pub fn place_of(speck: Speck) -> Vec2 { vec2(F32(speck.x), F32(speck.y)) / F32(units_per_cell) }
