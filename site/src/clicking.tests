// Tests that the rest of a double click doesn't paint the tube that the first click uncovers.
import test_tabs { BrowserTab, css, role, wait }
import ./classes { expect_fresh_bench, first_designs, open_board, open_class, standings }
import ./looking { on_canvas }
import ./rules/lab { Stand }
import ./using { design_names, materials_at }

with test_tabs

fn click_here(tab: BrowserTab) {
  tab.pointer_down()
  tab.pointer_up()
}

fn click_twice(tab: BrowserTab, target: Str, gap: Duration) {
  tab.hover(target)
  click_here(tab)
  wait(gap)
  click_here(tab)
  wait(300ms)
}

fn click_bed_row(tab: BrowserTab, stand: Stand, row: Int) {
  (x, y) = on_canvas(tab, stand, 5.5, F64(row) + 12.5)
  tab.point_at(css("canvas"), x, y)
  click_here(tab)
}

fn pick_twice(gap: Duration) -> BrowserTab {
  tab = open_class([])
  tab.click("Design of filter A")
  click_twice(tab, role(:option, "Coarse to fine"), gap)
  expect design_names(tab)[0] == "Coarse to fine"
  tab
}

test "a double click on a design only picks it" {
  set_time_limit(3m)
  tab = pick_twice(each(80ms, 250ms))
  tab.click("Undo")
  wait(300ms)
  expect design_names(tab) == first_designs and tab.is_disabled("Undo")
}

test "a design that's picked by a double click gets its own score" {
  set_time_limit(10m)
  tab = pick_twice(80ms)
  for button in ["Fast forward", "Pause"] { tab.click(button) }
  wait(15s)
  open_board(tab)
  expect standings(tab) == ["1. Coarse to fine 840 / 37", "2. Pleated cloth 480 / 27"]
}

test "a double click on Cancel or Erase paints nothing, and quick clicks in a tube then do" {
  set_time_limit(3m)
  tab = open_class([])
  for answer in ["Cancel", "Erase"] {
    tab.click("New class…")
    click_twice(tab, answer, 80ms)
    expect_fresh_bench(tab)
  }

  click_bed_row(tab, :c, 3)
  wait(100ms)
  click_bed_row(tab, :c, 6)
  expect materials_at(tab, [(Stand.c, 9, 15), (:c, 9, 18)]) == ["Sand", "Sand"]
}
