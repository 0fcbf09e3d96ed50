// Helpers for the tests that work the bench, with its tubes, their cards and their controls.
import test_tabs { BrowserTab, css, role, wait }
import ../rules/lab { Stand }
import ./pixels { on_canvas }

pub fn choose(tab: BrowserTab, letter: Str, design: Str) {
  tab.click("Design of filter {letter}")
  tab.click(role(:option, design))
  wait(200ms)
}

pub fn point_at(tab: BrowserTab, stand: Stand, x: F64, y: F64) {
  (left, top) = on_canvas(tab, stand, x, y)
  tab.point_at(css("canvas"), left, top)
  wait(300ms)
}

// One column of a filter's counts, for coarse, medium and fine specks.
pub fn counts(tab: BrowserTab, stand: Str, heading: Str) -> List<Int> {
  column = tab.texts(css(".stand-{stand} .counts th")).find(heading) else panic("no such column")
  cells = tab.texts(css(".stand-{stand} .counts td:nth-child({column + 1})"))
  cells.map(text => text.to_int() else panic("not a count"))
}

pub fn design_names(tab: BrowserTab) -> List<Text> {
  tab.texts(css(".filter-card header > button"))
}

pub fn paint_at(tab: BrowserTab, stand: Stand, x: F64, y: F64) {
  point_at(tab, stand, x, y)
  tab.pointer_down()
  tab.pointer_up()
  wait(200ms)
}

// Backwashes the filters, and leaves the lab alone until it has gone on to other designs.
pub fn let_demo_move_on(tab: BrowserTab) {
  for button in ["Backwash", "Run by itself", "Fast forward"] { tab.click(button) }
  wait(7s)
  tab.click("Fast forward")
}

// What the magnifier says is in the middle of each of these cells.
pub fn materials_at(tab: BrowserTab, places: [(Stand, Int, Int)]) -> List<Text> {
  tab.click("Magnifier")
  var materials = List<Text>()
  for (stand, column, row) in places {
    point_at(tab, stand, F64(column) + 0.5, F64(row) + 0.5)
    materials.push(tab.texts(css(".caption"))[0].cut(',').0)
  }

  tab.click("Magnifier")
  materials
}

// All that testing and removing have to leave alone.
pub fn bench_state(tab: BrowserTab) -> List<Text> {
  tab.texts(css(".filter-card, .chalk text"))
    + ["a", "b", "c"].filter_map(stand => tab.attribute(css("polyline.stand-{stand}"), "points"))
    + ["Run by itself", "Pause"].filter_map(button => tab.attribute(button, "aria-pressed"))
    + ["Undo", "Redo"].map(button => "{tab.is_disabled(button)}")
}

pub const first_designs: List<Text> = ["Fine to coarse", "Coarse to fine", "Pleated cloth"]

pub fn expect_fresh_bench(tab: BrowserTab) {
  expect design_names(tab) == first_designs and tab.is_disabled("Undo") and tab.is_disabled("Redo")
  expect tab.attribute("Run by itself", "aria-pressed") == "true"
}

// Presses Tab until the target has the focus. A row of the board isn't drawn until it's near.
pub fn tab_to(tab: BrowserTab, target: Str, most_presses: Int = 12) {
  for _ in 0..most_presses {
    if tab.count(target) > 0 and tab.is_focused(target) { break }
    tab.press("tab")
  }

  expect tab.is_focused(target)
}
