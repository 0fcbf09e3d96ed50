// Tests of taking a change back.
import test_tabs { wait }
import ./using { choose, counts, design_names, let_demo_move_on, open_page, paint_at }

with test_tabs

test "Undo leaves the other tubes alone, though the demo has changed them since" {
  set_time_limit(3m)
  tab = open_page()
  paint_at(tab, :b, 5.5, 14.5)
  let_demo_move_on(tab)
  tab.click("Pause")
  wait(300ms)
  expect design_names(tab) == ["All gravel", "Your design", "All sand"]
  poured = counts(tab, "a", "Poured")
  tab.click("Undo")
  wait(300ms)
  expect design_names(tab) == ["All gravel", "Coarse to fine", "All sand"]
  expect counts(tab, "a", "Poured") == poured and poured.sum() > 0
}

test "two Undos in one frame both take effect" {
  set_time_limit(2m)
  tab = open_page()
  choose(tab, "B", "Zigzag")
  choose(tab, "B", "Coarse to fine")
  tab.double_click("Undo")
  wait(300ms)
  expect design_names(tab)[1] == "Coarse to fine" and tab.is_disabled("Undo")
}

test "a design that's undone by mistake can be brought back" {
  set_time_limit(2m)
  tab = open_page()
  paint_at(tab, :b, 5.5, 14.5)
  tab.click("Undo")
  wait(300ms)
  expect design_names(tab)[1] == "Coarse to fine"
  tab.click("Redo")
  wait(300ms)
  expect design_names(tab)[1] == "Your design" and tab.is_disabled("Redo")
}
