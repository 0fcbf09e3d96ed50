// Moves the brush and the magnifier by the keyboard, a cell at a time.
import page
import ../draw/layout
import ../rules/brush { Place }
import ../rules/grid { CellId, Side }
import ../rules/lab { Stand }
import ./inspecting
import ./painting { Spot }
import ./session

// The cursor is in the filter that a phone would show.
pub var stand = Stand.b
var cell: CellId = grid.cell_at(grid.columns / 2, grid.first_bed_row)

// A run of arrow keys with Shift held is one stroke.
var is_mid_stroke = false

// Whether the cursor has been in view since before the key that's down was pressed.
var was_in_view = false

// A stroke mustn't go on in a tube that has slid out of sight.
pub fn show(chosen: Stand) {
  @stand = chosen
  painting.put_away()
}

pub fn show_cursor() {
  painting.point_at(Spot {
    stand: @stand,
    at: layout.center_of(@cell),
    place: place_of(@cell),
    is_cursor: true,
  })

  Window.scroll_into_view("cursor")
}

// The mouse may have taken the brush, or the page may have been scrolled.
fn is_cursor_in_view() -> Bool {
  drawn = page.rect("#cursor") else return false
  (width, height) = Window.size()
  0.0 <= drawn.x + drawn.width / 2.0 <= F64(width)
    and 0.0 <= drawn.y + drawn.height / 2.0 <= F64(height)
}

pub fn press(event: KeyEvent) {
  if event.ctrl or event.alt or event.meta or painting.is_pressed { return }
  was_mid_stroke = replace(edit @is_mid_stroke, false)
  side = side_of(event.key)
  if side is none and event.key is not "Enter" | " " { return }
  event.prevent_default()
  if event.key == " " { return }

  @was_in_view = is_cursor_in_view() and (@was_in_view or not event.repeat)
  start = @cell
  is_painting = (side is none or event.shift) and not inspecting.is_magnifying
  if is_painting and not @was_in_view {
    show_cursor()
    return
  }

  if side is some(way) { step(way, may_leave_tube: not is_painting) }
  show_cursor()
  if not is_painting { return }
  if not was_mid_stroke { session.send(:begin_stroke) }
  painting.paint(@stand, place_of(start), place_of(@cell))
  @is_mid_stroke = event.shift
}

table side_of(key: Str) -> Side? {
  "ArrowUp"    => :up
  "ArrowDown"  => :down
  "ArrowLeft"  => :left
  "ArrowRight" => :right
  else         => none
}

fn step(side: Side, may_leave_tube: Bool) {
  if grid.neighbor(@cell, side) is some(next) {
    @cell = next
  } else if may_leave_tube
      and side.dx != 0
      and Stand.all.get(Int(@stand) + side.dx) is some(beside) {
    @stand = beside
    @cell = grid.cell_at(grid.columns - 1 - grid.column_of(@cell), grid.row_of(@cell))
  }
}

fn place_of(cell: CellId) -> Place {
  Place { column: grid.column_of(cell), row: grid.row_of(cell) }
}
