// Moves the brush and the magnifier by the keyboard, a cell at a time.
import page
import ../draw/layout
import ../rules/brush { Place }
import ../rules/grid { CellId, Side }
import ../rules/lab { Stand }
import ./inspecting
import ./painting { Spot }
import ./session
import ./shown_tube

type Key = arrow(Side) | enter | space | other

// What a press does. Paint goes from the cursor to its neighbor on that side, if there's a side.
type Deed = nothing | show_cursor | move(Side) | paint(Side?)

// The cursor's cell, in the tube that's shown.
var cell: CellId = grid.cell_at(grid.columns / 2, grid.first_bed_row)

// A run of arrow keys with Shift held is one stroke, which any other press ends.
var is_mid_stroke = false

// Whether the cursor has been in view since before the key that's down was pressed.
var was_in_view = false

pub fn show_cursor() {
  painting.point_at(Spot {
    stand: shown_tube.stand,
    at: layout.center_of(@cell),
    place: place_of(@cell),
    is_cursor: true,
  })

  Window.scroll_into_view("cursor")
}

// The mouse may have taken the brush, or the page may have been scrolled.
fn is_cursor_in_view() -> Bool {
  drawn = page.rect("#cursor") else return false
  (width, height) = Window.size()
  0.0 <= drawn.x + drawn.width / 2.0 <= F64(width)
    and 0.0 <= drawn.y + drawn.height / 2.0 <= F64(height)
}

pub fn press(event: KeyEvent) {
  if event.ctrl or event.alt or event.meta or painting.is_pressed { return }
  key = key_of(event.key)
  if key != :other { event.prevent_default() }
  if key is :arrow(_) | :enter {
    @was_in_view = is_cursor_in_view() and (@was_in_view or not event.repeat)
  }

  deed = deed_of(key, event.shift, inspecting.is_magnifying, @was_in_view)
  match deed {
    :nothing => {}
    :show_cursor => show_cursor()
    :move(side) => move_cursor(side)
    :paint(side) => paint_from_cursor(side)
  }

  @is_mid_stroke = deed is :paint(_) and event.shift
}

table key_of(name: Str) -> Key {
  "ArrowUp"    => :arrow(:up)
  "ArrowDown"  => :arrow(:down)
  "ArrowLeft"  => :arrow(:left)
  "ArrowRight" => :arrow(:right)
  "Enter"      => :enter
  " "          => :space
  else         => :other
}

table deed_of(key: Key, has_shift: Bool, is_magnifying: Bool, was_in_view: Bool) -> Deed {
  :space or :other | _     | _     | _    => :nothing
  :arrow(side)     | false | _     | _    => :move(side)
  :arrow(side)     | true  | true  | _    => :move(side)
  :arrow(side)     | true  | false | true => :paint(side)
  :enter           | _     | false | true => :paint(none)
  _                | _     | _     | _    => :show_cursor
}

// At the glass, it goes on into the next tube.
fn move_cursor(side: Side) {
  if grid.neighbor(@cell, side) is some(next) {
    @cell = next
  } else if side.dx != 0 and Stand.all.get(Int(shown_tube.stand) + side.dx) is some(beside) {
    shown_tube.show(beside)
    @cell = grid.cell_at(grid.columns - 1 - grid.column_of(@cell), grid.row_of(@cell))
  }

  show_cursor()
}

// A stroke stays in the tube where it began.
fn paint_from_cursor(side: Side?) {
  start = @cell
  if side is some(way) and grid.neighbor(start, way) is some(next) { @cell = next }
  show_cursor()
  if not @is_mid_stroke { session.send(:begin_stroke) }
  painting.paint(shown_tube.stand, place_of(start), place_of(@cell))
}

fn place_of(cell: CellId) -> Place {
  Place { column: grid.column_of(cell), row: grid.row_of(cell) }
}
