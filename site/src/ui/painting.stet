// The brush, and where the pointer is.
import shading { Vec2, vec2 }
import ../draw/layout
import ../rules/brush { Place, Shape }
import ../rules/filter { can_paint }
import ../rules/grid { CellId }
import ../rules/lab { Stand }
import ../rules/pores { Material }
import ../saving/classes { class_var }
import ./double_clicks
import ./inspecting
import ./session

// `is_cursor` is true if the keyboard put the brush there.
pub data Spot { stand: Stand, at: Vec2, place: Place, is_cursor: Bool = false }

pub var material = Material.sand
pub var shape = Shape.layer
pub var spot: Spot? = none

// The id of the pointer that's making a stroke. Until it lifts, any other finger is ignored.
live painter = class_var<Int?>(none)
pub live is_pressed = @painter.value is not none

pub fn choose_material(chosen: Material) {
  @material = chosen
  inspecting.put_lens_down()
}

pub fn choose_shape(chosen: Shape) {
  @shape = chosen
  inspecting.put_lens_down()
}

// The cells that a press would paint.
pub fn cells_under_brush(stand: Stand) -> List<CellId> {
  here = @spot else return []
  if here.stand != stand or inspecting.is_magnifying { return [] }
  chosen = @material
  @shape.stroke(here.place, here.place).filter(cell => can_paint(cell, chosen))
}

pub fn paint(stand: Stand, from: Place, to: Place) {
  session.send(:paint(stand, @shape.stroke(from, to), @material))
}

// Moves the brush or puts it away, unless it's in the middle of a pointer's stroke.
pub fn point_at(here: Spot?) {
  if not @is_pressed { @spot = here }
}

pub fn press(event: PointerEvent) {
  if event.button != 0 or is_ignored(event) { return }
  @spot = locate(event, stand_under(event))
  if inspecting.is_magnifying or not double_clicks.is_aimed(event) { return }
  @painter.set(event.id)
  session.send(:begin_stroke)
  follow(event)
}

// A stroke stays in the filter where it began.
pub fn follow(event: PointerEvent) {
  if is_ignored(event) { return }
  if @is_pressed and @spot is some(last) {
    here = locate(event, last.stand)
    paint(last.stand, last.place, here.place)
    @spot = here
  } else {
    @spot = locate(event, stand_under(event))
  }
}

pub fn release(event: PointerEvent) {
  if not is_ignored(event) { @painter.set(none) }
}

// The keyboard's cursor stays, since scrolling to it may move the picture from under the mouse.
pub fn leave(event: PointerEvent) {
  if not is_ignored(event) and @spot?.is_cursor != true { put_away() }
}

// Ends any stroke, and hides the brush.
pub fn put_away() {
  @spot = none
  @painter.set(none)
}

fn is_ignored(event: PointerEvent) -> Bool { @painter.value is some(id) and id != event.id }

fn stand_under(event: PointerEvent) -> Stand {
  slot = event.x / max(event.width, 1.0) * F64(Stand.all.size)
  Stand.all[slot.to_int_clamped(0, Stand.all.size - 1)]
}

fn locate(event: PointerEvent, stand: Stand) -> Spot {
  share = vec2(F32(event.width) / F32(Stand.all.size), F32(event.height))
  camera = layout.camera_for(share)
  within = vec2(F32(event.x), F32(event.y)) / share - vec2(F32(Int(stand)), 0)
  at = camera.top_left + within * camera.size
  Spot { stand, at, place: Place { column: whole_cells(at.x), row: whole_cells(at.y) } }
}

fn whole_cells(length: F32) -> Int { length.floor().to_int_clamped(-500, 500) }
