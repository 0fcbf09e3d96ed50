// Tests of painting with a finger.
import test_tabs { BrowserTab, css, wait }
import ./rules/lab { Stand }
import ./test_helpers/bench { materials_at }
import ./test_helpers/opening { open_page }
import ./test_helpers/pixels { on_canvas }

with test_tabs

fn open_with_dots_of_clay() -> BrowserTab {
  tab = open_page()
  for button in ["Pause", "Clay", "Dot"] { tab.click(button) }
  tab
}

fn middle_of(tab: BrowserTab, stand: Stand, column: Int, row: Int) -> (F64, F64) {
  on_canvas(tab, stand, F64(column) + 0.5, F64(row) + 0.5)
}

test "a second finger doesn't smear paint from the first" {
  set_time_limit(2m)
  tab = open_with_dots_of_clay()
  ((left, y), (right, _)) = (middle_of(tab, :b, 2, 14), middle_of(tab, :b, 20, 14))
  tab.finger_down(css("canvas"), left, y)
  tab.finger_down(css("canvas"), right, y, finger: 2)
  tab.finger_move(css("canvas"), left + 1.0, y)
  for finger in [2, 1] { tab.finger_up(finger: finger) }
  wait(200ms)
  expect materials_at(tab, [(Stand.b, 2, 14), (:b, 11, 14)]) == ["Clay", "Gravel"]
}

test "a stroke goes just where its own finger does, whatever another does meanwhile" {
  set_time_limit(3m)
  tab = open_with_dots_of_clay()
  (stand, moves, lifts) = (each(Stand.b, Stand.c), each(false, true), each(false, true))
  ((left, y), (right, _)) = (middle_of(tab, :b, 2, 14), middle_of(tab, :b, 8, 14))
  (other_x, other_y) = middle_of(tab, stand, 20, 16)
  tab.finger_down(css("canvas"), left, y)
  tab.finger_down(css("canvas"), other_x, other_y, finger: 2)
  if moves {
    tab.finger_move(css("canvas"), other_x - 30.0, other_y, finger: 2)
  }

  if lifts { tab.finger_up(finger: 2) }
  tab.finger_move(css("canvas"), right, y)
  tab.finger_up()
  if not lifts { tab.finger_up(finger: 2) }
  wait(200ms)
  expect materials_at(tab, [(Stand.b, 2, 14), (:b, 5, 14), (:b, 8, 14)]).all(it => it == "Clay")
  elsewhere = [(Stand.b, 9, 14), (:b, 11, 15), (stand, 19, 16), (stand, 20, 16)]
  expect materials_at(tab, elsewhere).all(it => it == "Gravel")
}
