// Tests of painting and looking with only a keyboard.
import random
import test_tabs { BrowserTab, css, wait }
import ./classes { open_class }
import ./rules/brush { Place, Shape }
import ./rules/grid
import ./rules/lab { Stand }
import ./using { design_names, materials_at, open_page, paint_at }

with test_tabs

// Presses Tab until the picture has the focus.
fn tab_to_picture(tab: BrowserTab) {
  tab.focus("Run by itself")
  for _ in 0..3 {
    if not tab.is_focused(css("canvas")) { tab.press("tab") }
  }

  expect tab.is_focused(css("canvas"))
}

fn caption_after(tab: BrowserTab, keys: [Str]) -> Text {
  for key in keys { tab.press(key) }
  wait(300ms)
  tab.texts(css(".caption"))[0]
}

test "the keyboard can paint a cell, and hold the magnifier over it" {
  set_time_limit(2m)
  tab = open_page()
  for button in ["Pause", "New trial", "Cloth", "Dot"] { tab.press_in(button, "enter") }
  tab_to_picture(tab)
  for key in ["down", "enter", "left"] { tab.press(key) }
  tab.press_in("Magnifier", "enter")
  tab_to_picture(tab)
  expect caption_after(tab, []).starts_with("Gravel, 0% full.")
  expect caption_after(tab, ["enter"]).starts_with("Gravel, 0% full.")
  expect caption_after(tab, ["right"]).starts_with("Cloth, 0% full. Its pores are 80 µm")
  expect caption_after(tab, ["up", "up"]) == "Open water"
}

fn press_many(tab: BrowserTab, count: Int, forward: Str, back: Str) {
  for _ in 0..count.abs() {
    tab.press(if count > 0 { forward } else { back })
  }
}

test "the keyboard makes any brush's stroke anywhere in any tube, and it's one step to undo" {
  set_time_limit(5m)
  seed = each(0..3)
  var rng = random.new(u64(seed))
  (stand, shape) = (Stand.all[seed], Shape.all[seed])
  from = Place { column: 3 + rng.below(14), row: 15 + rng.below(18) }
  tab = open_page()
  names = design_names(tab)
  for button in ["Pause", "Clay", shape.label] { tab.press_in(button, "enter") }

  // The brush starts in the middle of B's top layer.
  tab_to_picture(tab)
  press_many(tab, (seed - 1) * grid.columns + from.column - 12, "right", "left")
  press_many(tab, from.row - 12, "down", "up")
  tab.key_down("shift")
  for _ in 0..3 { tab.press("right") }
  tab.key_up("shift")
  wait(200ms)

  stroke = shape.stroke(from, Place { ..from, column: from.column + 3 })
  places = [(-3, 0), (-1, 0), (0, 0), (3, 0), (4, 0), (1, 1), (1, -3)].map(
    ((across, down)) => (stand, from.column + across, from.row + down)
  )
  expect materials_at(tab, places).map(it => it == "Clay")
    == places.map(((_, column, row)) => stroke.has(grid.cell_at(column, row)))
  tab.press_in("Undo", "enter")
  wait(200ms)
  expect design_names(tab) == names
}

test "after a click, Space paints nothing, and the first Enter only shows the cursor" {
  set_time_limit(2m)
  tab = open_class([])
  paint_at(tab, :a, 5.5, 30.5)
  clicked = tab.stored(:local, "tubes")
  for (key, is_shown) in [("space", false), ("enter", true), ("space", true)] {
    tab.press(key)
    wait(200ms)
    expect tab.stored(:local, "tubes") == clicked
    expect tab.is_visible(css(".cursor")) == is_shown
  }

  expect tab.attribute(css(".stand-b .cursor"), "cy") == "12.5"
  tab.press("enter")
  expect materials_at(tab, [(Stand.b, 0, 12), (:b, 23, 12), (:b, 0, 13)])
    == ["Sand", "Sand", "Gravel"]
}
