// Tests of painting and looking with only a keyboard.
import random
import test_tabs { BrowserTab, css, wait }
import ./rules/brush { Place, Shape }
import ./rules/grid
import ./rules/lab { Stand }
import ./rules/pores { Material }
import ./test_helpers/bench { design_names, materials_at, paint_at, tab_to }
import ./test_helpers/opening { open_class, open_page }

with test_tabs

fn tab_to_picture(tab: BrowserTab) {
  tab.focus("Run by itself")
  tab_to(tab, css("canvas"), most_presses: 3)
}

fn caption_after(tab: BrowserTab, keys: [Str]) -> Text {
  for key in keys { tab.press(key) }
  wait(300ms)
  tab.texts(css(".caption"))[0]
}

test "the keyboard can paint a cell, and hold the magnifier over it" {
  set_time_limit(2m)
  tab = open_page()
  for button in ["Pause", "New trial", "Cloth", "Dot"] { tab.press_in(button, "enter") }
  tab_to_picture(tab)
  for key in ["down", "enter", "left"] { tab.press(key) }
  tab.press_in("Magnifier", "enter")
  tab_to_picture(tab)
  expect caption_after(tab, []).starts_with("Gravel, 0% full.")
  expect caption_after(tab, ["enter"]).starts_with("Gravel, 0% full.")
  expect caption_after(tab, ["right"]).starts_with("Cloth, 0% full. Its pores are 80 µm")
  expect caption_after(tab, ["up", "up"]) == "Open water"
}

fn press_many(tab: BrowserTab, count: Int, forward: Str, back: Str) {
  for _ in 0..count.abs() {
    tab.press(if count > 0 { forward } else { back })
  }
}

test "the keyboard makes any brush's stroke anywhere in any tube, and it's one step to undo" {
  set_time_limit(5m)
  seed = each(0..3)
  var rng = random.new(u64(seed))
  (stand, shape) = (Stand.all[seed], Shape.all[seed])
  from = Place { column: 3 + rng.below(14), row: 15 + rng.below(18) }
  tab = open_page()
  names = design_names(tab)
  for button in ["Pause", "Clay", shape.label] { tab.press_in(button, "enter") }

  // The brush starts in the middle of B's top layer.
  tab_to_picture(tab)
  press_many(tab, (seed - 1) * grid.columns + from.column - 12, "right", "left")
  press_many(tab, from.row - 12, "down", "up")
  tab.key_down("shift")
  for _ in 0..3 { tab.press("right") }
  tab.key_up("shift")
  wait(200ms)

  stroke = shape.stroke(from, Place { ..from, column: from.column + 3 })
  places = [(-3, 0), (-1, 0), (0, 0), (3, 0), (4, 0), (1, 1), (1, -3)].map(
    ((across, down)) => (stand, from.column + across, from.row + down)
  )
  expect materials_at(tab, places).map(it => it == "Clay")
    == places.map(((_, column, row)) => stroke.has(grid.cell_at(column, row)))
  tab.press_in("Undo", "enter")
  wait(200ms)
  expect design_names(tab) == names
}

test "after a click, Space paints nothing, and the first Enter only shows the cursor" {
  set_time_limit(2m)
  tab = open_class([])
  paint_at(tab, :a, 5.5, 30.5)
  clicked = tab.stored(:local, "tubes")
  for (key, is_shown) in [("space", false), ("enter", true), ("space", true)] {
    tab.press(key)
    wait(200ms)
    expect tab.stored(:local, "tubes") == clicked
    expect tab.is_visible(css(".cursor")) == is_shown
  }

  expect tab.attribute(css(".stand-b .cursor"), "cy") == "12.5"
  tab.press("enter")
  expect materials_at(tab, [(Stand.b, 0, 12), (:b, 23, 12), (:b, 0, 13)])
    == ["Sand", "Sand", "Gravel"]
}

// The tube and the cell of the cursor, if it's drawn where someone can see it.
fn cursor_in_view(tab: BrowserTab, height: Int) -> (Stand, Int)? {
  stand = try Stand.all.first_where(it => tab.is_visible(css(".stand-{it.name} .cursor")))
  box = tab.bounding_box(css(".cursor"))
  if not 0.0 <= box.y + box.height / 2.0 <= F64(height) { return none }
  [column, row] = ["cx", "cy"].map(name => tab.attribute(css(".cursor"), name)?.cut('.').0.to_int())
    else panic("two were asked for")
  (stand, try row * grid.columns + try column)
}

// The cells that are clay in the designs that are saved.
fn clay_in(tab: BrowserTab) -> List<(Stand, Int)> {
  saved = tab.stored(:local, "tubes") else return []
  materials = saved.split('"').list().filter(word => Material.from_name(word) is not none)
  var cells = List<(Stand, Int)>()
  for index, material in materials {
    if material == "clay" {
      cells.push((Stand.all[index / grid.cell_count], index % grid.cell_count))
    }
  }

  cells
}

test "a key only paints from a cursor that was in view, whatever came before it" {
  set_time_limit(10m)
  (width, height) = each((1366, 768), (390, 600))
  var rng = random.new(u64(width))
  tab = open_class([])
  for button in ["Clay", "Dot"] { tab.click(button) }
  tab.resize(width, height)
  var painted = 0, shown = 0
  for _ in 0..40 {
    match rng.below(8) {
      0 | 1 => tab.hover(css(".stage"))
      2 => tab.focus("Pause")
      3 => tab.scroll_by(css(".stage"), 0.0, 450.0)
      else => {}
    }

    wait(200ms)
    if not tab.is_focused(css("canvas")) { tab.focus(css("canvas")) }
    (cursor, before) = (cursor_in_view(tab, height), clay_in(tab))
    key = ["space", "enter", "shift+down", "shift+right", "down", "right"][rng.below(6)]
    tab.press(key)
    wait(200ms)
    now = cursor_in_view(tab, height)
    var expected = copy before
    if key is "enter" | "shift+down" | "shift+right" {
      if cursor is some(from) and now is some(to) {
        expected.extend([from, to])
        painted += 1
      } else {
        shown += 1
      }
    }

    expect Set.of(clay_in(tab)) == Set.of(expected)
    expect if key == "space" { now == cursor } else { now is not none }
  }

  expect painted >= 3 and shown >= 3
}

test "a key that's held down after it has shown the cursor goes on only showing it" {
  set_time_limit(2m)
  tab = open_class([])
  paint_at(tab, :a, 5.5, 30.5)
  clicked = tab.stored(:local, "tubes")
  tab.key_down("shift")
  key = each("enter", "down")
  tab.key_down(key)
  tab.key_repeat(key)
  wait(200ms)
  expect tab.stored(:local, "tubes") == clicked
    and cursor_in_view(tab, 768) == some((:b, 12 * 24 + 12))
}

test "Ctrl and Alt paint nothing, and only a plain arrow takes the cursor to the next tube" {
  set_time_limit(2m)
  tab = open_class([])
  for button in ["Clay", "Dot"] { tab.click(button) }
  tab.press_in(css("canvas"), "enter")
  expect cursor_in_view(tab, 768) == some((:b, 12 * 24 + 12))
  for _ in 0..11 { tab.press("right") }
  for key in ["ctrl+enter", "alt+enter"] { tab.press(key) }
  wait(200ms)
  expect clay_in(tab) == [] and tab.attribute("Run by itself", "aria-pressed") == "true"

  last_of_row = (Stand.b, 12 * 24 + 23)
  for (key, cursor) in [("shift+right", last_of_row), ("right", (Stand.c, 12 * 24))] {
    tab.press(key)
    wait(200ms)
    expect clay_in(tab) == [last_of_row] and cursor_in_view(tab, 768) == cursor
  }
}
